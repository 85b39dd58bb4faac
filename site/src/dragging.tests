// These drag with the Move tool. Its two choices of spot are in moving.tests.
import test_tabs { BrowserTab, css }
import ./helpers {
  at_spot, at_spots, caption, click_spot, hover_spot, is_pot_in_hand, open_garden, open_own_garden,
  open_page, pick_move_by_key, pixel_of, play_a_day, saved_text, use_tool,
}

with test_tabs

fn drag(tab: BrowserTab, from: Str, to: Str) {
  hover_spot(tab, from)
  tab.pointer_down()
  hover_spot(tab, to)
  tab.pointer_up()
}

fn is_hand_empty(tab: BrowserTab) -> Bool {
  tab.hover(css("h1"))
  caption(tab) == "Pick a tool, and then a spot in the garden."
}

test "a pot is dragged to lawn, and one Undo puts it back" {
  set_time_limit(120s)
  tab = open_own_garden()
  use_tool(tab, "Move", "")
  drag(tab, "C5", "D4")
  expect caption(tab) == "D4: a pot." and at_spot(tab, "C5") == "C5: lawn" and is_hand_empty(tab)
  tab.click("Undo")
  expect at_spots(tab, "C5 D4") == ["C5: a pot", "D4: lawn"] and tab.is_disabled("Undo")
}

test "a drag that's refused says why, and never picks up what it ends on" {
  set_time_limit(120s)
  tab = open_own_garden()
  use_tool(tab, "Move", "")
  drag(tab, "C5", "B3")
  expect caption(tab) == "There's something there already."
  hover_spot(tab, "A7")
  expect is_pot_in_hand(tab) and tab.is_disabled("Undo")
  tab.press("escape")
  drag(tab, "F1", "B3")
  expect caption(tab) == "That belongs to Mungo." and is_hand_empty(tab)
}

// Returns the caption, what's in hand and the save, and then goes back to `before` with one Undo.
fn take_back(tab: BrowserTab, before: Str) -> List<Text> {
  said = caption(tab)
  hover_spot(tab, "A7")
  outcome: List<Text> = [said, caption(tab), saved_text(tab)]
  tab.press(if saved_text(tab) == before { "escape" } else { "ctrl+z" })
  expect saved_text(tab) == before
  outcome
}

test "between any two kinds of spot, a drag does just what its two choices do" {
  set_time_limit(240s)
  tab = open_page()
  tab.set_frame_rate(2)
  var spots = "C5 K1 C4 D4 F1 J3"
  if each(false, true) {
    open_garden(tab, "Your Own Garden")
    play_a_day(tab)
  } else {
    // These are your pot, the neighbor's, a flag and lawn.
    spots = "G6 I6 E3 E4"
    click_spot(tab, "G6")
  }

  use_tool(tab, "Move", "")
  before = saved_text(tab)
  for from in spots.words() {
    for to in spots.words() {
      if to == from { continue }
      click_spot(tab, from)
      if caption(tab).starts_with("In hand") { click_spot(tab, to) }
      by_clicks = take_back(tab, before)
      drag(tab, from, to)
      expect take_back(tab, before) == by_clicks
    }
  }
}

type DragEnd = on_the_fence | off_the_picture | escape | undo | another_tab | outing

test "a drag that ends outside the garden, or is interrupted, moves and picks up nothing" {
  set_time_limit(240s)
  tab = open_own_garden()
  use_tool(tab, "Hedge", "A7")
  use_tool(tab, "Move", "")
  hover_spot(tab, "C5")
  tab.pointer_down()
  hover_spot(tab, "B3")
  match each(DragEnd.all) {
    :on_the_fence => tab.point_at(css("#garden"), 200.0, 20.0)
    :off_the_picture => tab.point_at(css("#garden"), 200.0, -20.0)
    :escape => tab.press("escape")
    :undo => tab.press("ctrl+z")
    :another_tab => {
      use_tool(open_page(), "Hedge", "B7")

      // Following that tab has put Move down, and the mouse is still in the middle of its drag.
      pick_move_by_key(tab)
    }
    :outing => for key in ["m", "s"] { tab.press(key) }
  }

  before = saved_text(tab)
  tab.pointer_up()
  expect saved_text(tab) == before and is_hand_empty(tab)
  click_spot(tab, "K3")
  expect caption(tab) == "In hand: a gnome from K3. Choose where it goes."
}

test "a drag that starts on the sky picks nothing up, and the next click does" {
  set_time_limit(120s)
  tab = open_own_garden()
  use_tool(tab, "Move", "")
  tab.point_at(css("#garden"), 200.0, 5.0)
  tab.pointer_down()
  hover_spot(tab, "C5")
  tab.pointer_up()
  expect caption(tab) == "C5: a pot." and is_hand_empty(tab) and tab.is_disabled("Undo")
  click_spot(tab, "C5")
  expect is_pot_in_hand(tab)
}

test "in a challenge, only the barrow's pieces are dragged, and they still go when it's won" {
  set_time_limit(120s)
  tab = open_own_garden()
  tab.click("Set me a challenge")
  use_tool(tab, "Pot", "A7")
  use_tool(tab, "Rose bed", "E5")
  use_tool(tab, "Move", "")
  drag(tab, "C5", "F7")
  expect caption(tab) == "That was there before the challenge, so it stays put."
  drag(tab, "A7", "F7")
  play_a_day(tab)
  click_spot(tab, "F6")
  expect tab.is_visible("A gold rosette! You fooled him with 2 pieces.")
  expect at_spots(tab, "F7 E5") == ["F7: lawn", "E5: lawn"]
}

test "a drag while he's out picks nothing up" {
  set_time_limit(120s)
  tab = open_own_garden()
  use_tool(tab, "Move", "")
  tab.click("Let Mungo out")
  drag(tab, "C5", "D4")
  tab.click("Skip to morning")
  expect is_hand_empty(tab) and at_spot(tab, "C5") == "C5: a pot"
}

test "with another tool, or a thing in hand, a drag is a click where it ends" {
  set_time_limit(120s)
  tab = open_own_garden()
  use_tool(tab, "Rake", "")
  drag(tab, "C5", "B3")
  use_tool(tab, "Move", "K3")
  drag(tab, "C5", "D4")
  expect at_spots(tab, "C5 B3 K3 D4") == ["C5: a pot", "B3: lawn", "K3: lawn", "D4: a gnome"]
}

test "a finger's swipe from a pot scrolls the page, and drags nothing" {
  set_time_limit(120s)
  tab = open_own_garden()
  tab.resize(360, 560)
  use_tool(tab, "Move", "")
  top = tab.bounding_box(css("#garden")).y
  (x, y) = pixel_of(tab, "C5")
  tab.finger_down(css("#garden"), x, y)
  tab.finger_move(css("#garden"), x, pixel_of(tab, "C2").1)
  tab.finger_up()
  expect tab.bounding_box(css("#garden")).y < top
  expect is_hand_empty(tab) and tab.is_disabled("Undo")
}
