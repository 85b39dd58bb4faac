import test_tabs { becomes_true, css, wait }
import ./helpers {
  caption, click_spot, color_of, open_garden, open_own_garden, open_page, play_a_day, shows_hole,
  use_tool,
}

with test_tabs

const cherry_blossom = "#f0a1be"

test "the first job, watched from start to finish" {
  tab = open_page()
  click_spot(tab, "E4")
  tab.click("Let Mungo out")
  expect not shows_hole(tab, "E3")
  expect becomes_true(
    5s,
    () => tab.texts(css(".diary li")) == ["E3: nothing there (2 of 2 clues, 4 steps)"],
  )
  expect tab.count(css(".verdict")) == 0
  expect becomes_true(20s, () => tab.count(css(".verdict")) == 1)
  expect tab.texts(css(".diary li")) == [
    "E3: nothing there (2 of 2 clues, 4 steps)",
    "I5: found a bone (2 of 2 clues, 6 steps)",
    "I3: buried it again (1 of 2 clues, 2 steps)",
  ]
  expect shows_hole(tab, "E3")

  // The sapling has been picked for the player.
  click_spot(tab, "E3")
  expect tab.is_visible("A gold rosette! You fooled him with 1 piece.")
  expect tab.texts(css(".facts li")) == ["Day 1 of 1", "1 of 1 planted", "Gold: 1 piece"]
}

test "a tree in your own garden grows up, and then his memories get longer" {
  set_time_limit(120s)
  tab = open_own_garden()
  play_a_day(tab)
  use_tool(tab, "Cherry tree", "C4")
  expect caption(tab) == "C4: a young cherry tree."
  expect tab.is_visible("You have 1 grown tree. With 2, Mungo will notice 3 landmarks.")
  expect color_of(tab, "C4", across: -26.0, down: -18.0) != cherry_blossom
  for _ in 0..3 {
    tab.click("Let Mungo out")
    expect tab.is_visible("You have 1 grown tree. With 2, Mungo will notice 3 landmarks.")
    tab.click("Skip to morning")
  }

  wait(2s)
  expect color_of(tab, "C4", across: -26.0, down: -18.0) == cherry_blossom
  expect tab.is_visible("You have 2 grown trees. With 3, a robin will move in.")
  expect tab.count(css(".clues li")) == 2
  for _ in 0..3 { play_a_day(tab) }
  expect tab.is_visible(
    "Then the bone at B2: just behind a rose, just in front of a hedge, three steps from a tree."
  )

  // Today's bone, at H1, has only one landmark in reach.
  expect tab.texts(css(".clues li")) == ["1 three steps from a tree"]
  expect tab.texts(css(".facts li")) == ["Day 8", "2 trees", "3 bones"]
}

test "hedged in, he goes home early, and the page says why" {
  excuse = "He went home early, with no lawn left in reach."
  tab = open_own_garden()
  use_tool(tab, "Rake", "F3")
  use_tool(tab, "Hedge", "E2 G2 F3")
  play_a_day(tab)
  expect tab.is_visible(excuse) and tab.count(css(".diary li")) == 0
  click_spot(tab, "G2")
  play_a_day(tab)
  expect not tab.is_visible(excuse)
  expect tab.texts(css(".diary li"))
    == ["J3: found a bone (2 of 2 clues, 5 steps)", "I2: buried it again (1 of 2 clues, 2 steps)"]
}

test "only the flags that he missed are named" {
  tab = open_page()
  open_garden(tab, "Gnome from Gnome")
  use_tool(tab, "Gnome", "H3")
  use_tool(tab, "Lavender", "F4")
  play_a_day(tab)
  expect tab.texts(css(".verdict p"))
    == ["Time's up, and there's no hole at E5.", "E5 matched 1 of 2, and was 8 steps from the mat."]
}

test "the sapling is picked once he has dug at a flag, and undoing it leaves his diary" {
  tab = open_page()
  use_tool(tab, "Pot", "E4")
  play_a_day(tab)
  click_spot(tab, "E3")
  expect tab.is_visible("1 of 1 planted")
  tab.click("Undo")
  expect tab.is_visible("0 of 1 planted") and tab.count(css(".diary li")) == 3
}

test "a piece over par on the first of two days earns silver, even if it's picked up again" {
  set_time_limit(120s)
  tab = open_page()
  open_garden(tab, "New Tricks")
  use_tool(tab, "Pot", "C5 B6 A1")
  play_a_day(tab)
  expect tab.texts(css(".facts li")) == ["Day 2 of 2", "0 of 3 planted", "Gold: 2 pieces"]
  use_tool(tab, "Pot", "C5 B6 A1 I6 K6")
  play_a_day(tab)
  use_tool(tab, "Apple tree", "F6 H6 J6")
  expect tab.is_visible("A silver rosette! You fooled him with 3 pieces.")
  tab.click("Next garden")
  expect tab.is_visible("The Old Orchard")
  tab.click("Gardens")
  expect tab.texts(css(".choice"))[7..9] == ["New Tricks silver", "The Old Orchard"]
}

test "the last job is won, and leads on to your own garden" {
  set_time_limit(120s)
  tab = open_page()
  open_garden(tab, "The Old Orchard")
  use_tool(tab, "Gnome", "D3 J5")
  use_tool(tab, "Rose bed", "J4")
  use_tool(tab, "Hedge", "F5")
  play_a_day(tab)
  expect tab.texts(css(".diary li")).map(line => line.cut_text(" (").0) == [
    "I3: nothing there",
    "I5: nothing there",
    "C3: nothing there",
    "D6: found a bone",
    "C5: buried it again",
  ]
  use_tool(tab, "Apple tree", "C3 I3 I5")
  tab.click("Next garden")
  expect tab.is_visible("Your Own Garden") and tab.is_visible("Day 1") and tab.is_disabled("Undo")
}

test "a lost job says how its flag looked as he set out, and still does after a reload" {
  set_time_limit(120s)
  tab = open_page()
  open_garden(tab, "The Long Way Round")
  use_tool(tab, "Birdbath", "I5")
  play_a_day(tab)
  expect tab.texts(css(".diary li"))
    == ["B4: found a bone (2 of 2 clues, 6 steps)", "J5: buried it again (2 of 2 clues, 11 steps)"]
  verdict: List<Text> = [
    "Time's up, and there's no hole at J5.",
    "J5 matched 2 of 2, and was 7 steps from the mat.",
  ]
  expect tab.texts(css(".verdict p")) == verdict
  tab.reload()
  expect tab.texts(css(".verdict p")) == verdict
}
