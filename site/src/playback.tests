// These check that an outing is played where it can be seen.
import test_tabs { BrowserTab, css, wait }
import ./helpers { open_garden, open_page }

with test_tabs

// Scrolls just far enough to show all of a button, and presses it.
fn scroll_and_press(tab: BrowserTab, label: Str, window_height: Int) {
  button = tab.bounding_box(label)
  hidden = (button.y + button.height - F64(window_height)).ceil()
  if hidden > 0.0 { tab.scroll_by(css("#garden"), 0.0, hidden) }
  tab.click(label)
}

fn expect_whole_picture(tab: BrowserTab, window_width: Int, window_height: Int) {
  picture = tab.bounding_box(css("#garden"))
  expect picture.x >= 0.0 and picture.x + picture.width <= F64(window_width)
  expect picture.y >= 0.0 and picture.y + picture.height <= F64(window_height)
}

test "on a phone, the whole picture comes into view as he sets out" {
  set_time_limit(120s)
  (title, width, height) = each(
    ("Your Own Garden", 390, 664),
    ("Your Own Garden", 360, 560),
    ("Your Own Garden", 667, 375),
    ("Behind the Pot", 667, 375),
  )
  tab = open_page()
  open_garden(tab, title)
  tab.resize(width, height)
  scroll_and_press(tab, "Let Mungo out", height)
  wait(1s)
  expect_whole_picture(tab, width, height)
}
