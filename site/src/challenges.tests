import test_tabs { BrowserTab, css }
import ./helpers {
  at_spot, at_spots, badge_color, caption, click_spot, glows, open_garden, open_own_garden,
  open_page, play_a_day, second_clue, shows_flag, use_tool,
}
import ./rules/garden { Piece }

with test_tabs

// These are the spots that the card asks for.
fn flags(tab: BrowserTab) -> List<Text> {
  brief = tab.texts(css("aside h2 + p"))[0]
  names = brief.strip_prefix("A challenge! Get Mungo to dig at ") else return []
  names.cut_text(" in one").0
    .replace(",", "")
    .replace(" and", "")
    .words()
    .list()
    .map(name => "{name}")
}

fn all_hints(tab: BrowserTab) -> List<Text> {
  while tab.is_enabled("A hint") {
    seen = tab.count(css(".hints li"))
    tab.click("A hint")
    expect tab.count(css(".hints li")) == seen + 1
  }

  tab.texts(css(".hints li"))
}

fn follow_hints(tab: BrowserTab) {
  for hint in all_hints(tab) {
    piece = Piece.all.first_where(piece => hint.starts_with("Put {piece.noun} at "))
    use_tool(tab, piece?.label else panic("the hint names a piece"), hint[hint.size - 3..][..2])
  }
}

fn win_by_hints(tab: BrowserTab) {
  follow_hints(tab)
  play_a_day(tab)
  use_tool(tab, "Cherry tree", flags(tab).join(" "))
}

fn tally(tab: BrowserTab) -> Text { tab.texts(css(".tally")).join("") }

fn expect_bones(tab: BrowserTab, names: Str) {
  for name in names.words() { expect at_spot(tab, name) == "{name}: lawn over a bone" }
}

test "a challenge is set, won by its hints, and reopened by Undo" {
  set_time_limit(120s)
  tab = open_own_garden()
  tab.click("Set me a challenge")
  expect flags(tab) == ["F6"] and shows_flag(tab, "F6")
  expect tab.texts(css(".facts li")) == ["Day 1", "0 of 1 planted", "Gold: 2 pieces"]
  expect tab.texts(css(".tool small")) == ["1 left", "1 left", "1 left", "1 left"]
  expect_bones(tab, "C4 J3 H6")
  expect all_hints(tab) == ["Put a pot at F7.", "Put a rose at E5."]
  win_by_hints(tab)
  expect tab.is_visible("A gold rosette! You fooled him with 2 pieces.")
  expect tally(tab) == "Challenges: 1 win, 1 gold"
  expect at_spots(tab, "F6 F7 E5") == ["F6: a young cherry tree", "F7: lawn", "E5: lawn"]
  expect tab.count(css(".tool")) == 13 and tab.count(css(".tool small")) == 0

  // The pond isn't in the barrow, so Undo has to put that tool down.
  use_tool(tab, "Pond", "")
  tab.click("Undo")
  expect at_spots(tab, "F6 F7 E5") == ["F6: a hole with a flag", "F7: a pot", "E5: a rose"]
  expect tally(tab) == "Challenges: 0 wins, 0 golds" and tab.is_visible("Give up")
  expect tab.texts(css(".tool[aria-pressed=true]")) == ["Apple tree"]
  for _ in 0..4 { tab.click("Undo") }
  expect flags(tab).is_empty() and tab.is_disabled("Undo") and tab.is_disabled("Start over")
}

test "a win's praise outlasts a reload and some gardening, and goes when he's next let out" {
  set_time_limit(120s)
  praise = "A gold rosette! You fooled him with 2 pieces."
  tab = open_own_garden()
  tab.click("Set me a challenge")
  win_by_hints(tab)
  tab.reload()
  expect tab.is_visible(praise)
  use_tool(tab, "Gnome", "A7")
  expect caption(tab) == "A7: a gnome." and tab.is_visible(praise)
  play_a_day(tab)
  expect not tab.is_visible(praise) and tally(tab) == "Challenges: 1 win, 1 gold"
}

test "a hint stays once it's followed, and a reload hides it but keeps the challenge" {
  set_time_limit(120s)
  tab = open_own_garden()
  tab.click("Set me a challenge")
  tab.click("A hint")
  expect tab.texts(css(".hints li")) == ["Put a pot at F7."]
  use_tool(tab, "Pot", "F7")
  expect tab.texts(css(".hints li")) == ["Put a pot at F7."]
  tab.reload()
  expect tab.count(css(".hints li")) == 0
  expect at_spot(tab, "F6") == "F6: lawn with a flag" and at_spot(tab, "F7") == "F7: a pot"
}

test "a spare piece makes the win silver" {
  set_time_limit(120s)
  tab = open_own_garden()
  tab.click("Set me a challenge")
  use_tool(tab, "Hedge", "A7")
  win_by_hints(tab)
  expect tab.is_visible("A silver rosette! You fooled him with 3 pieces.")
  expect tally(tab) == "Challenges: 1 win, 0 golds" and at_spot(tab, "A7") == "A7: lawn"
}

test "eight challenges in a row are won for gold by their hints" {
  set_time_limit(240s)
  tab = open_own_garden()
  var counts = List<Int>()
  for _ in 0..8 {
    tab.click("Set me a challenge")
    counts.push(flags(tab).size)
    win_by_hints(tab)
  }

  expect tally(tab) == "Challenges: 8 wins, 8 golds"
  expect counts[..4] == [1, 1, 2, 2] and counts[4..].has(3)
}

test "a lost challenge says why, even after a reload, and can be given up" {
  set_time_limit(120s)
  tab = open_own_garden()
  tab.click("Set me a challenge")
  tab.click("Let Mungo out")
  expect not tab.is_visible("Give up")
  tab.click("Skip to morning")
  expect tab.texts(css(".diary li"))
    == ["C4: found a bone (2 of 2 clues, 5 steps)", "C2: buried it again (1 of 2 clues, 2 steps)"]
  expect tab.texts(css(".next-step button")) == ["Go back a day", "Give up"]
  click_spot(tab, "A7")
  expect caption(tab) == "There are no days left. Go back a day, or give up."

  tab.reload()
  expect tab.texts(css(".verdict p"))
    == ["Time's up, and there's no hole at F6.", "F6 matched 0 of 2, and was 4 steps from the mat."]
  expect tab.texts(css(".next-step button")) == ["Give up"]
  click_spot(tab, "A7")
  expect caption(tab) == "There are no days left. Give up to go on gardening."

  tab.click("Give up")
  expect tab.texts(css(".facts li")) == ["Day 2", "1 tree", "3 bones"]
  expect tally(tab) == "Challenges: 0 wins, 0 golds"
  expect at_spot(tab, "F6") == "F6: lawn" and at_spot(tab, "C4") == "C4: a hole"
  expect_bones(tab, "C2 J3 H6")
  tab.click("Undo")
  expect tab.is_visible("F6 matched 0 of 2, and was 4 steps from the mat.")
}

test "what was there stays put, and the challenge outlasts a visit to a job and a reload" {
  set_time_limit(120s)
  tab = open_own_garden()
  play_a_day(tab)
  use_tool(tab, "Gnome", "A7")
  tab.click("Set me a challenge")
  use_tool(tab, "Rake", "A7")
  expect caption(tab) == "That was there before the challenge, so it stays put."
  for tool in ["Rake", "Apple tree"] {
    use_tool(tab, tool, "C4")
    expect caption(tab)
      == "That hole is from before the challenge, so it can't be planted or raked."
  }

  use_tool(tab, "Gnome", "B7")
  first = (flags(tab), all_hints(tab))
  barrow = tab.texts(css(".tool"))
  open_garden(tab, "Two Bones")
  open_garden(tab, "Your Own Garden")
  tab.reload()
  expect (flags(tab), all_hints(tab)) == first and tab.texts(css(".tool")) == barrow
  expect at_spot(tab, "B7") == "B7: a gnome"

  tab.click("Give up")
  expect at_spot(tab, "B7") == "B7: lawn" and at_spot(tab, "A7") == "A7: a gnome"
  use_tool(tab, "Apple tree", "C4")
  expect caption(tab) == "C4: a young apple tree."
  tab.click("Undo")
  tab.click("Set me a challenge")
  expect (flags(tab), all_hints(tab)) == first
}

test "hedged in, he gets no challenge, and the page says what to try and changes nothing" {
  set_time_limit(120s)
  advice = "There's no fair challenge here just now. Mungo has no lawn in reach to dig. Try clearing a way from his mat."
  tab = open_own_garden()
  expect glows(tab, "C4")
  expect badge_color(tab, "D3") == second_clue
  use_tool(tab, "Rake", "F3")
  use_tool(tab, "Hedge", "E2 G2 F3")
  tab.click("Set me a challenge")
  expect tab.is_visible(advice) and flags(tab).is_empty()
  expect not glows(tab, "C4")
  dimmed = badge_color(tab, "D3")
  tab.click("Mark the spots that match")
  expect dimmed != second_clue and dimmed != badge_color(tab, "D3")
  tab.click("Undo")
  expect at_spot(tab, "F3") == "F3: lawn" and not tab.is_visible(advice)
}

fn advice_on_refusal(tab: BrowserTab) -> Text {
  tab.click("Set me a challenge")
  verdict = tab.texts(css(".verdict")).join("")
  verdict.strip_prefix("There's no fair challenge here just now. ") else panic("it wasn't refused")
}

// After 49 outings, the only lawn left is over two bones, and he has the third in his mouth.
fn open_dug_up_garden() -> BrowserTab {
  tab = open_own_garden()
  tab.set_frame_rate(2)
  for _ in 0..49 {
    for key in ["m", "s"] { tab.press(key) }
  }

  tab
}

test "once he has dug up all his lawn, the advice is to rake over holes, and that works" {
  set_time_limit(240s)
  tab = open_dug_up_garden()
  expect advice_on_refusal(tab) == "Mungo has no lawn in reach to dig. Try raking over some holes."
  use_tool(tab, "Rake", "E2")
  play_a_day(tab)
  expect tab.texts(css(".diary li")) == ["E2: buried it again (0 of 2 clues, 1 step)"]
}

test "shut in with no hole, and no lawn to be let through to, he needs something raked up" {
  set_time_limit(240s)
  tab = open_dug_up_garden()
  use_tool(tab, "Rake", "F3")
  use_tool(tab, "Hedge", "F3")
  use_tool(tab, "Apple tree", "E2 G2")
  expect tab.is_visible("He's thinking of the bone in his mouth.")
  expect tab.is_visible("Then the bone at A7: no landmarks.")
  expect advice_on_refusal(tab)
    == "Mungo has no lawn in reach to dig. Try raking something up to make lawn."
}

test "when he remembers no landmarks for a bone, the advice is to let him think of another" {
  set_time_limit(240s)
  tab = open_dug_up_garden()
  use_tool(tab, "Rake", "E2")
  play_a_day(tab)
  expect tab.is_visible("He's thinking of the bone at A7.")
  expect tab.is_visible("It had no landmarks near it, so every spot looks right.")
  expect advice_on_refusal(tab)
    == "Mungo remembers no landmarks for this bone. Try letting him out, so that he thinks of another."
}

test "hedged in with a hole, he needs it raked over or a way cleared" {
  set_time_limit(120s)
  tab = open_own_garden()
  use_tool(tab, "Rake", "F3")
  use_tool(tab, "Hedge", "D2 E1 E3 G2 F3")
  play_a_day(tab)
  expect tab.texts(css(".diary li")).map(line => line.cut(':').0) == ["E2"]
  expect advice_on_refusal(tab)
    == "Mungo has no lawn in reach to dig. Try raking over some holes, or clearing a way from his mat."
}

test "another tab follows the challenge and the tally, and Start over clears both" {
  set_time_limit(120s)
  first = open_own_garden()
  second = open_page()
  first.click("Set me a challenge")
  expect flags(second) == ["F6"]
  win_by_hints(second)
  expect tally(first) == "Challenges: 1 win, 1 gold" and flags(first).is_empty()
  first.click("Set me a challenge")
  second.reload()
  expect tally(second) == "Challenges: 1 win, 1 gold" and flags(second) == flags(first)

  second.click("Start over")
  expect flags(first).size == 1
  second.click("Clear my garden")
  for tab in [first, second] {
    expect tally(tab) == "Challenges: 0 wins, 0 golds" and flags(tab).is_empty()
  }
}

test "a challenge is offered only in your own garden, and not while he's out" {
  tab = open_own_garden()
  expect tab.is_visible("Set me a challenge")
  tab.click("Let Mungo out")
  expect not tab.is_visible("Set me a challenge")
  open_garden(tab, "Two Bones")
  expect tab.texts(css(".next-step button")) == ["Let Mungo out"] and tally(tab) == ""
}

test "the tally shows among the gardens, until the win is undone" {
  set_time_limit(120s)
  tab = open_own_garden()
  tab.click("Set me a challenge")
  win_by_hints(tab)
  tab.click("Gardens")
  expect tab.texts(css(".choice"))[8..] == ["The Old Orchard", "Your Own Garden 1 win, 1 gold"]
  tab.click("Close")
  tab.click("Undo")
  tab.click("Gardens")
  expect tab.texts(css(".choice"))[9] == "Your Own Garden"
}
