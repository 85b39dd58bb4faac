// These check that board.stet scrolls the picture into view for an outing.
import test_tabs { BrowserTab, becomes_true, css, wait }
import ./helpers { open_garden, open_own_garden, open_page }
import ./rules/plots { PlotName }
import ./stories { story_of }

with test_tabs

// Scrolls just far enough to show all of a button.
fn scroll_down_to(tab: BrowserTab, label: Str, window_height: Int) {
  button = tab.bounding_box(label)
  hidden = (button.y + button.height - F64(window_height)).ceil()
  if hidden > 0.0 { tab.scroll_by(css("#garden"), 0.0, hidden) }
}

fn scroll_and_press(tab: BrowserTab, label: Str, window_height: Int) {
  scroll_down_to(tab, label, window_height)
  tab.click(label)
}

fn expect_whole_picture(tab: BrowserTab, window_width: Int, window_height: Int) {
  picture = tab.bounding_box(css("#garden"))
  expect picture.x >= 0.0 and picture.x + picture.width <= F64(window_width)
  expect picture.y >= 0.0 and picture.y + picture.height <= F64(window_height)
}

test "on a phone, the whole picture comes into view as he sets out" {
  set_time_limit(120s)
  (title, width, height) = each(
    ("Your Own Garden", 390, 664),
    ("Your Own Garden", 360, 560),
    ("Your Own Garden", 667, 375),
    ("Behind the Pot", 667, 375),
  )
  tab = open_page()
  open_garden(tab, title)
  tab.resize(width, height)
  scroll_and_press(tab, "Let Mungo out", height)
  wait(1s)
  expect_whole_picture(tab, width, height)
}

// The last two are a phone on its side, which gets the wide layout, and a desktop.
const windows = [
  (320, 480), (390, 664), (360, 560), (667, 375), (830, 500), (844, 340), (1280, 800),
]

test "in any garden and window he sets out in full view, and a picture in view stays where it is" {
  set_time_limit(240s)
  tab = open_page()
  tab.set_frame_rate(2)
  open_garden(tab, story_of(each(PlotName.all)).title)
  for (width, height) in windows {
    tab.resize(width, height)
    scroll_and_press(tab, "Let Mungo out", height)
    expect_whole_picture(tab, width, height)
    picture = tab.bounding_box(css("#garden"))
    expect (picture.height - picture.width * 690.0 / 960.0).abs() < 1.0

    tab.press("ctrl+z")
    in_view = tab.bounding_box(css("#garden"))
    tab.press("m")
    expect tab.is_visible("Skip to morning") and tab.bounding_box(css("#garden")) == in_view
    tab.press("ctrl+z")
  }
}

test "the key for letting him out shows the picture too, from the top or the foot of the page" {
  set_time_limit(240s)
  distance = each(-5000.0, 5000.0)
  tab = open_own_garden()
  tab.set_frame_rate(2)
  for (width, height) in windows {
    tab.resize(width, height)
    tab.scroll_by(css("#garden"), 0.0, distance)
    tab.press("m")
    expect_whole_picture(tab, width, height)
    tab.press("s")
  }
}

test "while he's out, the page can be scrolled away to skip to morning, and stays there" {
  set_time_limit(120s)
  tab = open_own_garden()
  tab.resize(667, 375)
  scroll_and_press(tab, "Let Mungo out", 375)
  scroll_down_to(tab, "Skip to morning", 375)
  button = tab.bounding_box("Skip to morning")
  expect becomes_true(10s, () => tab.count(css(".diary li")) == 1)
  expect tab.bounding_box("Skip to morning") == button and button.y + button.height <= 375.0
  tab.click("Skip to morning")
  expect tab.is_visible("Day 2") and tab.bounding_box(css("#garden")).y < 0.0
}

test "at 1280 by 800, letting him out scrolls nothing" {
  tab = open_own_garden()
  heading = tab.bounding_box(css("h1"))
  tab.click("Let Mungo out")
  wait(1s)
  expect tab.bounding_box(css("h1")) == heading
}

test "a picture that's only just in view isn't scrolled" {
  tab = open_own_garden()
  tab.resize(390, 664)
  tab.scroll_by(css("#garden"), 0.0, tab.bounding_box(css("#garden")).y.floor())
  picture = tab.bounding_box(css("#garden"))
  tab.press("m")
  wait(200ms)
  expect 0.0 <= picture.y < 1.0 and tab.bounding_box(css("#garden")) == picture
}
