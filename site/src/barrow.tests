// These use the Move tool, and measure the row of tools. A move's picture is read back in
// board.tests.
import test_tabs { BrowserTab, css }
import ./helpers {
  at_spot, at_spots, caption, click_spot, hover_spot, open_garden, open_own_garden, open_page,
  pick_move_by_key, pixel_of, play_a_day, saved_text, use_tool,
}

with test_tabs

test "a moved pot takes no day and changes no memory, and so he's fooled by it" {
  set_time_limit(120s)
  tab = open_own_garden()
  use_tool(tab, "Move", "C5 D4")
  expect at_spots(tab, "C5 D4") == ["C5: lawn", "D4: a pot"] and tab.is_visible("Day 1")
  expect tab.texts(css(".clues li")) == ["1 just behind a pot", "2 two steps from a rose"]
  play_a_day(tab)
  expect tab.texts(css(".diary li")) == [
    "D3: nothing there (2 of 2 clues, 3 steps)",
    "C2: nothing there (1 of 2 clues, 2 steps)",
    "A2: nothing there (1 of 2 clues, 2 steps)",
    "A4: nothing there (1 of 2 clues, 2 steps)",
  ]
}

test "a grown tree is moved to a hole, and one Undo leaves the garden exactly as it was" {
  set_time_limit(120s)
  tab = open_own_garden()
  play_a_day(tab)
  before = saved_text(tab)
  use_tool(tab, "Move", "K1 D6")
  expect caption(tab) == "A tree can only go in a hole that Mungo has dug."
  click_spot(tab, "C4")
  expect at_spots(tab, "C4 K1") == ["C4: a grown apple tree", "K1: lawn"]
  expect tab.texts(css(".facts li")) == ["Day 2", "1 tree", "3 bones"]
  expect tab.is_visible("You have 1 grown tree. With 2, Mungo will notice 3 landmarks.")
  expect saved_text(tab) != before
  tab.click("Undo")
  expect at_spots(tab, "C4 K1") == ["C4: a hole", "K1: a grown apple tree"]
  expect saved_text(tab) == before
}

test "a young tree's move is saved, and it's grown on the same day as if it had stayed" {
  set_time_limit(120s)
  tab = open_own_garden()
  play_a_day(tab)
  use_tool(tab, "Cherry tree", "C4")
  play_a_day(tab)
  use_tool(tab, "Move", "C4 J3")
  tab.reload()
  expect at_spots(tab, "C4 J3") == ["C4: lawn", "J3: a young cherry tree"]
  play_a_day(tab)
  expect at_spot(tab, "J3") == "J3: a young cherry tree"
  play_a_day(tab)
  expect at_spot(tab, "J3") == "J3: a grown cherry tree"
}

test "a job's only pot is moved with none left, and still counts as one piece" {
  set_time_limit(120s)
  tab = open_page()
  use_tool(tab, "Pot", "G6")
  use_tool(tab, "Move", "I6")
  expect caption(tab) == "That isn't yours to move."
  use_tool(tab, "Move", "G6 E4")
  expect tab.texts(css(".tool small")) == ["0 left"] and at_spot(tab, "G6") == "G6: lawn"
  play_a_day(tab)
  click_spot(tab, "E3")
  expect tab.is_visible("A gold rosette! You fooled him with 1 piece.")
}

test "the last flag refuses a moved tree, and a new one there grows both" {
  set_time_limit(120s)
  tab = open_page()
  use_tool(tab, "Pot", "E4")
  play_a_day(tab)
  click_spot(tab, "I5")
  use_tool(tab, "Move", "I5 E3")
  expect caption(tab) == "The last flag needs a new tree, so plant one there."
  tab.hover(css("h1"))
  expect caption(tab) == "In hand: a young apple tree from I5. Choose where it goes."
  use_tool(tab, "Apple tree", "E3")
  expect tab.is_visible("A gold rosette! You fooled him with 1 piece.")
  expect at_spots(tab, "E3 I5") == ["E3: a grown apple tree", "I5: a grown apple tree"]
}

test "a refusal says why and changes nothing, and what's in hand stays in hand" {
  set_time_limit(120s)
  tab = open_own_garden()
  before = saved_text(tab)
  use_tool(tab, "Move", "D6")
  expect caption(tab) == "There's nothing there to pick up."
  click_spot(tab, "F1")
  expect caption(tab) == "That belongs to Mungo."
  click_spot(tab, "K3")
  expect caption(tab) == "In hand: a gnome from K3. Choose where it goes."
  click_spot(tab, "B3")
  expect caption(tab) == "There's something there already."
  expect saved_text(tab) == before and tab.is_disabled("Undo")
  hover_spot(tab, "A7")
  expect caption(tab) == "In hand: a gnome from K3. A7: lawn."
  click_spot(tab, "A7")
  expect at_spots(tab, "K3 B3 A7") == ["K3: lawn", "B3: a rose", "A7: a gnome"]
}

test "a move is made by keys alone, and letting him out lets go of what's in hand" {
  set_time_limit(120s)
  tab = open_own_garden()
  tab.focus(css("#garden"))
  pick_move_by_key(tab)
  for key in "right down down down down enter down enter".words() { tab.press(key) }
  expect caption(tab) == "G7: lavender."
  tab.press("enter")
  expect caption(tab) == "In hand: lavender from G7. Choose where it goes."
  for key in ["m", "enter", "s"] { tab.press(key) }
  expect caption(tab) == "G7: lavender." and at_spot(tab, "G6") == "G6: lawn"
}

test "a move is made by two taps" {
  set_time_limit(120s)
  tab = open_own_garden()
  tab.resize(360, 740)
  tab.tap(css(".tool", showing: "Move"))
  for (name, words) in [
    ("C5", "In hand: a pot from C5. Choose where it goes."),
    ("D4", "D4: a pot."),
  ] {
    (x, y) = pixel_of(tab, name)
    tab.finger_down(css("#garden"), x, y)
    tab.finger_up()
    expect caption(tab) == words
  }
}

fn is_pot_in_hand(tab: BrowserTab) -> Bool { caption(tab).starts_with("In hand: a pot from C5.") }

type Interruption =
  | own_spot
  | escape
  | another_tool
  | reload
  | another_garden
  | undo
  | challenge
  | start_over
  | another_tab

test "what's in hand is let go of where it was" {
  set_time_limit(240s)
  tab = open_own_garden()
  use_tool(tab, "Hedge", "A7")
  use_tool(tab, "Move", "C5")
  expect is_pot_in_hand(tab)
  match each(Interruption.all) {
    :own_spot => click_spot(tab, "C5")
    :escape => tab.press_in("Help", "escape")
    :another_tool => use_tool(tab, "Rake", "")
    :reload => tab.reload()
    :another_garden => for title in ["Two Bones", "Your Own Garden"] { open_garden(tab, title) }
    :undo => tab.click("Undo")
    :challenge => tab.click("Set me a challenge")
    :start_over => for label in ["Start over", "Clear my garden"] { tab.click(label) }
    :another_tab => use_tool(open_page(), "Hedge", "B7")
  }

  expect not is_pot_in_hand(tab)
  use_tool(tab, "Move", "D4")
  expect caption(tab) == "There's nothing there to pick up." and at_spot(tab, "C5") == "C5: a pot"
}

test "what changes nothing in this garden leaves the thing in hand" {
  set_time_limit(120s)
  tab = open_own_garden()
  use_tool(tab, "Move", "C5")
  use_tool(tab, "Move", "")
  tab.press("ctrl+z")
  tab.click("Help")
  tab.press("escape")
  open_garden(tab, "Your Own Garden")
  other = open_page()
  open_garden(other, "Behind the Pot")
  click_spot(other, "E4")
  expect is_pot_in_hand(tab)
}

test "when two tabs hold the same pot, only the first to put it down moves it" {
  set_time_limit(120s)
  first = open_own_garden()
  second = open_page()
  for tab in [first, second] { use_tool(tab, "Move", "C5") }
  click_spot(first, "D4")

  // Following another tab puts the tool down too.
  use_tool(second, "Move", "A7")
  for tab in [first, second] {
    expect at_spots(tab, "C5 D4 A7") == ["C5: lawn", "D4: a pot", "A7: lawn"]
  }
}

test "at 1280 pixels wide the tools fit on one row, in a short window or a tall one" {
  set_time_limit(120s)
  tab = open_own_garden()
  for height in [560, 720, 800, 1024] {
    tab.resize(1280, height)
    boxes = tab.bounding_boxes(css(".tool"))
    expect boxes.size == 13 and boxes.all(box => box.y == boxes[0].y)
    expect not tab.overflows_horizontally(css("html, .tool"))
  }
}

test "on a phone the tools are all the same size" {
  set_time_limit(120s)
  tab = open_page()
  for title in ["Two Bones", "Your Own Garden"] {
    open_garden(tab, title)
    for width in [320, 360, 390, 430] {
      tab.resize(width, 800)
      boxes = tab.bounding_boxes(css(".tool"))

      // The browser shares out a row in 64ths of a pixel.
      expect boxes.all(box => (box.width - boxes[0].width).abs() < 0.1)
      expect boxes.all(box => box.height == boxes[0].height)
      expect not tab.overflows_horizontally(css("html, .tool"))
    }
  }
}

test "Help explains the Move tool" {
  tab = open_page()
  tab.click("Help")
  expect tab.is_visible("To move a piece or a tree,")
}

test "each Undo takes back one whole move, in a job or a challenge, whatever was let go between" {
  set_time_limit(120s)
  tab = open_page()
  if each(false, true) {
    open_garden(tab, "Your Own Garden")
    tab.click("Set me a challenge")
  }

  use_tool(tab, "Pot", "A4")
  var saves = List<Text>()
  for spots in ["A4 A5", "A5 A5 A5 A6", "A6 B3 A4"] {
    saves.push(saved_text(tab))
    use_tool(tab, "Move", spots)
    expect saves.last() != saved_text(tab)
  }

  for earlier in reverse saves {
    tab.click("Undo")
    expect saved_text(tab) == earlier
  }
}

fn drag(tab: BrowserTab, from: Str, to: Str) {
  hover_spot(tab, from)
  tab.pointer_down()
  hover_spot(tab, to)
  tab.pointer_up()
}

fn is_hand_empty(tab: BrowserTab) -> Bool {
  tab.hover(css("h1"))
  caption(tab) == "Pick a tool, and then a spot in the garden."
}

test "a pot is dragged to lawn, and one Undo puts it back" {
  set_time_limit(120s)
  tab = open_own_garden()
  use_tool(tab, "Move", "")
  drag(tab, "C5", "D4")
  expect caption(tab) == "D4: a pot." and at_spot(tab, "C5") == "C5: lawn" and is_hand_empty(tab)
  tab.click("Undo")
  expect at_spots(tab, "C5 D4") == ["C5: a pot", "D4: lawn"] and tab.is_disabled("Undo")
}

test "a drag that's refused says why, and never picks up what it ends on" {
  set_time_limit(120s)
  tab = open_own_garden()
  use_tool(tab, "Move", "")
  drag(tab, "C5", "B3")
  expect caption(tab) == "There's something there already."
  hover_spot(tab, "A7")
  expect is_pot_in_hand(tab) and tab.is_disabled("Undo")
  tab.press("escape")
  drag(tab, "F1", "B3")
  expect caption(tab) == "That belongs to Mungo." and is_hand_empty(tab)
}

// Returns the caption, what's in hand and the save, and then goes back to `before` with one Undo.
fn take_back(tab: BrowserTab, before: Str) -> List<Text> {
  said = caption(tab)
  hover_spot(tab, "A7")
  outcome: List<Text> = [said, caption(tab), saved_text(tab)]
  tab.press(if saved_text(tab) == before { "escape" } else { "ctrl+z" })
  expect saved_text(tab) == before
  outcome
}

test "between any two kinds of spot, a drag does just what its two choices do" {
  set_time_limit(240s)
  tab = open_page()
  tab.set_frame_rate(2)
  var spots = "C5 K1 C4 D4 F1 J3"
  if each(false, true) {
    open_garden(tab, "Your Own Garden")
    play_a_day(tab)
  } else {
    // These are your pot, the neighbor's, a flag and lawn.
    spots = "G6 I6 E3 E4"
    click_spot(tab, "G6")
  }

  use_tool(tab, "Move", "")
  before = saved_text(tab)
  for from in spots.words() {
    for to in spots.words() {
      if to == from { continue }
      click_spot(tab, from)
      if caption(tab).starts_with("In hand") { click_spot(tab, to) }
      by_clicks = take_back(tab, before)
      drag(tab, from, to)
      expect take_back(tab, before) == by_clicks
    }
  }
}

type DragEnd = on_the_fence | off_the_picture | escape | undo | another_tab | outing

test "a drag that ends outside the garden, or is interrupted, moves and picks up nothing" {
  set_time_limit(240s)
  tab = open_own_garden()
  use_tool(tab, "Hedge", "A7")
  use_tool(tab, "Move", "")
  hover_spot(tab, "C5")
  tab.pointer_down()
  hover_spot(tab, "B3")
  match each(DragEnd.all) {
    :on_the_fence => tab.point_at(css("#garden"), 200.0, 20.0)
    :off_the_picture => tab.point_at(css("#garden"), 200.0, -20.0)
    :escape => tab.press("escape")
    :undo => tab.press("ctrl+z")
    :another_tab => {
      use_tool(open_page(), "Hedge", "B7")

      // Following that tab has put Move down, and the mouse is still in the middle of its drag.
      pick_move_by_key(tab)
    }
    :outing => for key in ["m", "s"] { tab.press(key) }
  }

  before = saved_text(tab)
  tab.pointer_up()
  expect saved_text(tab) == before and is_hand_empty(tab)
  click_spot(tab, "K3")
  expect caption(tab) == "In hand: a gnome from K3. Choose where it goes."
}

test "a drag that starts on the sky picks nothing up, and the next click does" {
  set_time_limit(120s)
  tab = open_own_garden()
  use_tool(tab, "Move", "")
  tab.point_at(css("#garden"), 200.0, 5.0)
  tab.pointer_down()
  hover_spot(tab, "C5")
  tab.pointer_up()
  expect caption(tab) == "C5: a pot." and is_hand_empty(tab) and tab.is_disabled("Undo")
  click_spot(tab, "C5")
  expect is_pot_in_hand(tab)
}

test "in a challenge, only the barrow's pieces are dragged, and they still go when it's won" {
  set_time_limit(120s)
  tab = open_own_garden()
  tab.click("Set me a challenge")
  use_tool(tab, "Pot", "A7")
  use_tool(tab, "Rose bed", "E5")
  use_tool(tab, "Move", "")
  drag(tab, "C5", "F7")
  expect caption(tab) == "That was there before the challenge, so it stays put."
  drag(tab, "A7", "F7")
  play_a_day(tab)
  click_spot(tab, "F6")
  expect tab.is_visible("A gold rosette! You fooled him with 2 pieces.")
  expect at_spots(tab, "F7 E5") == ["F7: lawn", "E5: lawn"]
}

test "a drag while he's out picks nothing up" {
  set_time_limit(120s)
  tab = open_own_garden()
  use_tool(tab, "Move", "")
  tab.click("Let Mungo out")
  drag(tab, "C5", "D4")
  tab.click("Skip to morning")
  expect is_hand_empty(tab) and at_spot(tab, "C5") == "C5: a pot"
}

test "with another tool, or a thing in hand, a drag is a click where it ends" {
  set_time_limit(120s)
  tab = open_own_garden()
  use_tool(tab, "Rake", "")
  drag(tab, "C5", "B3")
  use_tool(tab, "Move", "K3")
  drag(tab, "C5", "D4")
  expect at_spots(tab, "C5 B3 K3 D4") == ["C5: a pot", "B3: lawn", "K3: lawn", "D4: a gnome"]
}

test "a finger's swipe from a pot scrolls the page, and drags nothing" {
  set_time_limit(120s)
  tab = open_own_garden()
  tab.resize(360, 560)
  use_tool(tab, "Move", "")
  top = tab.bounding_box(css("#garden")).y
  (x, y) = pixel_of(tab, "C5")
  tab.finger_down(css("#garden"), x, y)
  tab.finger_move(css("#garden"), x, pixel_of(tab, "C2").1)
  tab.finger_up()
  expect tab.bounding_box(css("#garden")).y < top
  expect is_hand_empty(tab) and tab.is_disabled("Undo")
}
