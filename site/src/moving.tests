// These use the Move tool by two choices of spot. A move's picture is read back in board.tests.
import test_tabs { css }
import ./helpers {
  at_spot, at_spots, caption, click_spot, hover_spot, is_pot_in_hand, open_garden, open_own_garden,
  open_page, pick_move_by_key, pixel_of, play_a_day, saved_text, use_tool,
}

with test_tabs

test "a moved pot takes no day and changes no memory, and so he's fooled by it" {
  set_time_limit(120s)
  tab = open_own_garden()
  use_tool(tab, "Move", "C5 D4")
  expect at_spots(tab, "C5 D4") == ["C5: lawn", "D4: a pot"] and tab.is_visible("Day 1")
  expect tab.texts(css(".clues li")) == ["1 just behind a pot", "2 two steps from a rose"]
  play_a_day(tab)
  expect tab.texts(css(".diary li")) == [
    "D3: nothing there (2 of 2 clues, 3 steps)",
    "C2: nothing there (1 of 2 clues, 2 steps)",
    "A2: nothing there (1 of 2 clues, 2 steps)",
    "A4: nothing there (1 of 2 clues, 2 steps)",
  ]
}

test "a grown tree is moved to a hole, and one Undo leaves the garden exactly as it was" {
  set_time_limit(120s)
  tab = open_own_garden()
  play_a_day(tab)
  before = saved_text(tab)
  use_tool(tab, "Move", "K1 D6")
  expect caption(tab) == "A tree can only go in a hole that Mungo has dug."
  click_spot(tab, "C4")
  expect at_spots(tab, "C4 K1") == ["C4: a grown apple tree", "K1: lawn"]
  expect tab.texts(css(".facts li")) == ["Day 2", "1 tree", "3 bones"]
  expect tab.is_visible("You have 1 grown tree. With 2, Mungo will notice 3 landmarks.")
  expect saved_text(tab) != before
  tab.click("Undo")
  expect at_spots(tab, "C4 K1") == ["C4: a hole", "K1: a grown apple tree"]
  expect saved_text(tab) == before
}

test "a young tree's move is saved, and it's grown on the same day as if it had stayed" {
  set_time_limit(120s)
  tab = open_own_garden()
  play_a_day(tab)
  use_tool(tab, "Cherry tree", "C4")
  play_a_day(tab)
  use_tool(tab, "Move", "C4 J3")
  tab.reload()
  expect at_spots(tab, "C4 J3") == ["C4: lawn", "J3: a young cherry tree"]
  play_a_day(tab)
  expect at_spot(tab, "J3") == "J3: a young cherry tree"
  play_a_day(tab)
  expect at_spot(tab, "J3") == "J3: a grown cherry tree"
}

test "a job's only pot is moved with none left, and still counts as one piece" {
  set_time_limit(120s)
  tab = open_page()
  use_tool(tab, "Pot", "G6")
  use_tool(tab, "Move", "I6")
  expect caption(tab) == "That isn't yours to move."
  use_tool(tab, "Move", "G6 E4")
  expect tab.texts(css(".tool small")) == ["0 left"] and at_spot(tab, "G6") == "G6: lawn"
  play_a_day(tab)
  click_spot(tab, "E3")
  expect tab.is_visible("A gold rosette! You fooled him with 1 piece.")
}

test "the last flag refuses a moved tree, and a new one there grows both" {
  set_time_limit(120s)
  tab = open_page()
  use_tool(tab, "Pot", "E4")
  play_a_day(tab)
  click_spot(tab, "I5")
  use_tool(tab, "Move", "I5 E3")
  expect caption(tab) == "The last flag needs a new tree, so plant one there."
  tab.hover(css("h1"))
  expect caption(tab) == "In hand: a young apple tree from I5. Choose where it goes."
  use_tool(tab, "Apple tree", "E3")
  expect tab.is_visible("A gold rosette! You fooled him with 1 piece.")
  expect at_spots(tab, "E3 I5") == ["E3: a grown apple tree", "I5: a grown apple tree"]
}

test "a refusal says why and changes nothing, and what's in hand stays in hand" {
  set_time_limit(120s)
  tab = open_own_garden()
  before = saved_text(tab)
  use_tool(tab, "Move", "D6")
  expect caption(tab) == "There's nothing there to pick up."
  click_spot(tab, "F1")
  expect caption(tab) == "That belongs to Mungo."
  click_spot(tab, "K3")
  expect caption(tab) == "In hand: a gnome from K3. Choose where it goes."
  click_spot(tab, "B3")
  expect caption(tab) == "There's something there already."
  expect saved_text(tab) == before and tab.is_disabled("Undo")
  hover_spot(tab, "A7")
  expect caption(tab) == "In hand: a gnome from K3. A7: lawn."
  click_spot(tab, "A7")
  expect at_spots(tab, "K3 B3 A7") == ["K3: lawn", "B3: a rose", "A7: a gnome"]
}

test "a move is made by keys alone, and letting him out lets go of what's in hand" {
  set_time_limit(120s)
  tab = open_own_garden()
  tab.focus(css("#garden"))
  pick_move_by_key(tab)
  for key in "right down down down down enter down enter".words() { tab.press(key) }
  expect caption(tab) == "G7: lavender."
  tab.press("enter")
  expect caption(tab) == "In hand: lavender from G7. Choose where it goes."
  for key in ["m", "enter", "s"] { tab.press(key) }
  expect caption(tab) == "G7: lavender." and at_spot(tab, "G6") == "G6: lawn"
}

test "a move is made by two taps" {
  set_time_limit(120s)
  tab = open_own_garden()
  tab.resize(360, 740)
  tab.tap(css(".tool", showing: "Move"))
  for (name, words) in [
    ("C5", "In hand: a pot from C5. Choose where it goes."),
    ("D4", "D4: a pot."),
  ] {
    (x, y) = pixel_of(tab, name)
    tab.finger_down(css("#garden"), x, y)
    tab.finger_up()
    expect caption(tab) == words
  }
}

type Interruption =
  | own_spot
  | escape
  | another_tool
  | reload
  | another_garden
  | undo
  | challenge
  | start_over
  | another_tab

test "what's in hand is let go of where it was" {
  set_time_limit(240s)
  tab = open_own_garden()
  use_tool(tab, "Hedge", "A7")
  use_tool(tab, "Move", "C5")
  expect is_pot_in_hand(tab)
  match each(Interruption.all) {
    :own_spot => click_spot(tab, "C5")
    :escape => tab.press_in("Help", "escape")
    :another_tool => use_tool(tab, "Rake", "")
    :reload => tab.reload()
    :another_garden => for title in ["Two Bones", "Your Own Garden"] { open_garden(tab, title) }
    :undo => tab.click("Undo")
    :challenge => tab.click("Set me a challenge")
    :start_over => for label in ["Start over", "Clear my garden"] { tab.click(label) }
    :another_tab => use_tool(open_page(), "Hedge", "B7")
  }

  expect not is_pot_in_hand(tab)
  use_tool(tab, "Move", "D4")
  expect caption(tab) == "There's nothing there to pick up." and at_spot(tab, "C5") == "C5: a pot"
}

test "what changes nothing in this garden leaves the thing in hand" {
  set_time_limit(120s)
  tab = open_own_garden()
  use_tool(tab, "Move", "C5")
  use_tool(tab, "Move", "")
  tab.press("ctrl+z")
  tab.click("Help")
  tab.press("escape")
  open_garden(tab, "Your Own Garden")
  other = open_page()
  open_garden(other, "Behind the Pot")
  click_spot(other, "E4")
  expect is_pot_in_hand(tab)
}

test "each Undo takes back one whole move, in a job or a challenge, whatever was let go between" {
  set_time_limit(120s)
  tab = open_page()
  if each(false, true) {
    open_garden(tab, "Your Own Garden")
    tab.click("Set me a challenge")
  }

  use_tool(tab, "Pot", "A4")
  var saves = List<Text>()
  for spots in ["A4 A5", "A5 A5 A5 A6", "A6 B3 A4"] {
    saves.push(saved_text(tab))
    use_tool(tab, "Move", spots)
    expect saves.last() != saved_text(tab)
  }

  for earlier in reverse saves {
    tab.click("Undo")
    expect saved_text(tab) == earlier
  }
}
