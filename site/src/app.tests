import test_tabs { css, wait }
import ./helpers {
  caption, click_spot, color_of, hover_spot, open_page, pixel_of, terracotta, use_tool,
}

with test_tabs

test "the first garden is drawn from its plan" {
  tab = open_page()
  expect color_of(tab, "I6", down: 10.0) == terracotta
  expect color_of(tab, "D7", across: -15.0) == "#58acd0"
}

test "a pot is put down, drawn, counted and picked up again" {
  tab = open_page()
  click_spot(tab, "E4")
  wait(1s)
  expect color_of(tab, "E4", down: 10.0) == terracotta
  expect tab.texts(css(".tool")) == ["Pot 0 left", "Apple tree", "Rake", "Move"]
  click_spot(tab, "E4")
  expect color_of(tab, "E4", down: 10.0) != terracotta
  expect tab.texts(css(".tool small")) == ["1 left"]
}

test "the caption gives a spot's matches and its walk" {
  tab = open_page()
  hover_spot(tab, "I5")
  expect caption(tab) == "I5: lawn over a bone. Matches 2 of 2, and is 10 steps from Mungo."
  hover_spot(tab, "E3")
  expect caption(tab) == "E3: lawn with a flag. Matches 1 of 2, and is 4 steps from Mungo."
  click_spot(tab, "C2")
  hover_spot(tab, "D2")
  expect caption(tab) == "D2: lawn. Matches 0 of 2, and is 4 steps from Mungo."
  use_tool(tab, "Pot", "C2 A2")
  hover_spot(tab, "A1")
  expect caption(tab) == "A1: lawn. Matches 1 of 2, but Mungo can't reach it."
}

test "a mistake is explained, and leaves nothing to undo" {
  tab = open_page()
  click_spot(tab, "I5")
  expect caption(tab) == "There's a bone under there, and only Mungo may move it."
  use_tool(tab, "Apple tree", "E3")
  expect caption(tab) == "A tree can only go in a hole that Mungo has dug."
  expect tab.is_disabled("Undo")
}

test "the garden can be worked from the keyboard, and the cursor stops at its edge" {
  tab = open_page()
  tab.focus(css("#garden"))
  for key in ["left", "left", "down", "enter"] { tab.press(key) }
  expect caption(tab) == "A3: a pot."
  tab.click("Undo")
  expect tab.texts(css(".tool small")) == ["1 left"]
}

test "the first job can be done by keys alone" {
  tab = open_page()
  tab.focus(css("#garden"))
  for key in "right right right down down enter m m s up enter".words() { tab.press(key) }
  expect tab.is_visible("1 of 1 planted")
  tab.press("ctrl+z")
  expect tab.is_visible("0 of 1 planted")
  tab.press("t")
  expect tab.texts(css(".tool[aria-pressed=true]")) == ["Rake"]
  tab.press("t")
  expect tab.texts(css(".tool[aria-pressed=true]")) == ["Move"]
  tab.press("t")
  expect tab.texts(css(".tool[aria-pressed=true]")) == ["Pot 0 left"]
}

test "on a phone the page fits, a tap places a piece, and an interrupted touch doesn't" {
  tab = open_page()
  tab.resize(360, 740)
  wait(200ms)
  expect not tab.overflows_horizontally(css("html"))
  (x, y) = pixel_of(tab, "E4")
  tab.finger_down(css("#garden"), x, y)
  tab.cancel_touch()
  expect tab.texts(css(".tool small")) == ["1 left"]
  tab.finger_down(css("#garden"), x, y)
  tab.finger_up()
  expect caption(tab) == "E4: a pot."
}

test "random use doesn't break the page" {
  set_time_limit(120s)
  open_page().run_random_steps(40)
}
