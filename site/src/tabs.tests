// These play in two tabs at once, which share one save.
import test_tabs { css }
import ./helpers {
  at_spots, caption, click_spot, hover_spot, open_garden, open_own_garden, open_page, use_tool,
}

with test_tabs

test "two tabs share a garden, and one can't undo the other's work" {
  set_time_limit(120s)
  (first, second) = (open_page(), open_page())
  click_spot(first, "D4")
  use_tool(second, "Pot", "D4 E4")
  hover_spot(first, "E4")
  expect caption(first) == "E4: a pot." and first.is_disabled("Undo")

  // Once they're in different gardens, neither disturbs the other.
  open_garden(first, "Two Bones")
  click_spot(first, "A2")
  expect second.is_visible("Behind the Pot") and second.is_enabled("Undo")
}

test "two tabs that let him out at once play one day each, and the first stops acting its own" {
  set_time_limit(120s)
  first = open_own_garden()
  second = open_page()
  first.click("Let Mungo out")
  expect first.is_visible("Skip to morning")
  second.click("Let Mungo out")
  expect first.is_visible("Let Mungo out") and first.count(css(".diary li")) == 0
  second.click("Skip to morning")
  for tab in [first, second] {
    expect tab.texts(css(".facts li")) == ["Day 3", "1 tree", "3 bones"]
  }
}

test "when two tabs hold the same pot, only the first to put it down moves it" {
  set_time_limit(120s)
  first = open_own_garden()
  second = open_page()
  for tab in [first, second] { use_tool(tab, "Move", "C5") }
  click_spot(first, "D4")

  // Following another tab puts the tool down too.
  use_tool(second, "Move", "A7")
  for tab in [first, second] {
    expect at_spots(tab, "C5 D4 A7") == ["C5: lawn", "D4: a pot", "A7: lawn"]
  }
}
