import test_tabs { becomes_true, css }
import ./helpers {
  badge_color, caption, click_spot, color_of, glows, hover_spot, open_own_garden, open_page,
  play_a_day, second_clue, terracotta, use_tool,
}

with test_tabs

test "his memory is listed, and changes when he reburies the bone" {
  tab = open_page()
  expect tab.is_visible("He's thinking of the bone at I5.")
  expect tab.texts(css(".clues li")) == ["1 just behind a pot", "2 two steps from a rose"]
  play_a_day(tab)
  expect tab.is_visible("He's thinking of the bone at I3.")
  expect tab.texts(css(".clues li")) == ["1 two steps from lavender", "2 two steps from a rose"]
}

test "his bubble pictures the pot until he has forgotten it" {
  tab = open_page()
  expect color_of(tab, "A1", across: 41.0, down: -105.0) == terracotta
  play_a_day(tab)
  expect color_of(tab, "A1", across: 41.0, down: -105.0) != terracotta
}

test "a spot has a badge for each clue that it matches, and glows if that's all of them" {
  tab = open_page()
  expect badge_color(tab, "F2") == second_clue
  expect badge_color(tab, "G2") != second_clue
  expect glows(tab, "I5")
  expect not glows(tab, "F2")
  tab.click("Mark the spots that match")
  expect not glows(tab, "I5")
}

test "holding a piece over a spot shows what it would match, without putting it down" {
  tab = open_page()
  hover_spot(tab, "E4")
  expect glows(tab, "E3")
  tab.hover(css("h1"))
  expect not glows(tab, "E3")
  click_spot(tab, "E4")
  tab.hover(css("h1"))
  expect glows(tab, "E3")
}

test "the bone that the card lists next is tomorrow's, even if he chances on another today" {
  set_time_limit(120s)
  tab = open_own_garden()
  use_tool(tab, "Pot", "C5 H7")
  use_tool(tab, "Rose bed", "H4")
  expect tab.texts(css(".later"))[0].starts_with("Then the bone at J3")
  tab.click("Let Mungo out")
  expect becomes_true(5s, () => tab.is_visible("H6: found a bone (2 of 2 clues, 6 steps)"))
  expect tab.texts(css(".later"))[0].starts_with("Then the bone at J3")
  tab.click("Skip to morning")
  expect tab.is_visible("He's thinking of the bone at J3.")
}

test "a piece that was only held over a spot stops counting once Tab leaves the garden" {
  tab = open_page()
  tab.focus(css("#garden"))
  for key in "right right right down down".words() { tab.press(key) }
  expect glows(tab, "E3")
  for _ in 0..5 { tab.press("tab") }
  expect tab.is_focused("Let Mungo out")
  expect not glows(tab, "E3")
}

test "the keyboard's preview shows just while the garden has the focus, and keeps its place" {
  set_time_limit(120s)
  tab = open_page()
  tab.focus(css("#garden"))
  for key in "right right right down down".words() { tab.press(key) }
  for key in "tab enter shift+tab shift+tab tab g escape ? escape".words() {
    tab.press(key)
    expect glows(tab, "E3") == tab.is_focused(css("#garden"))
  }

  tab.press("enter")
  expect caption(tab) == "E4: a pot."
}
