// These watch an outing being acted out, and try to change the garden meanwhile.
import test_tabs { BrowserTab, css, wait }
import ./helpers { caption, click_spot, open_own_garden, open_page }

with test_tabs

test "the garden can't be changed while he's out, and Undo calls him back" {
  tab = open_page()
  click_spot(tab, "E4")
  tab.double_click("Let Mungo out")
  wait(1s)
  click_spot(tab, "E3")
  expect caption(tab) == "Mungo is out, so the garden will have to wait."
  expect tab.is_visible("0 of 1 planted")
  tab.click("Undo")
  expect tab.is_visible("Let Mungo out") and tab.texts(css(".tool small")) == ["0 left"]
}

test "while he's out in your own garden, neither a tool nor a second outing changes it" {
  tab = open_own_garden()
  tab.click("Let Mungo out")
  click_spot(tab, "A7")
  tab.press("m")
  tab.press("s")
  expect caption(tab).starts_with("A7: lawn.")
  expect tab.texts(css(".facts li")) == ["Day 2", "1 tree", "3 bones"]
  tab.press("m")
  tab.click("Start over")
  tab.click("Clear my garden")
  expect tab.is_visible("Let Mungo out") and tab.is_visible("Day 1")
}

// Returns how many ms pass before `text` shows.
fn time_until(tab: BrowserTab, text: Str) -> Int {
  for frames in 0..100 {
    if tab.is_visible(text) { return frames * 100 }
    wait(100ms)
  }

  panic("it never showed")
}

// A step takes 190 ms, and a sniff and a dig take 1,700. Each of the four beats between two lines
// of the diary may run over by a frame.
test "every beat is given its time, and his memory changes only as he's seen to dig" {
  set_time_limit(120s)
  tab = open_page()
  click_spot(tab, "E4")
  tab.click("Let Mungo out")
  for (line, due, bone) in [
    ("E3: nothing there (2 of 2 clues, 4 steps)", 4 * 190 + 1700, "at I5"),
    ("I5: found a bone (2 of 2 clues, 6 steps)", 800 + 6 * 190 + 1700, "in his mouth"),
    ("I3: buried it again (1 of 2 clues, 2 steps)", 900 + 2 * 190 + 1700, "at I3"),
    ("He fell for it! Now plant a tree at each flag.", 1300 + 8 * 190 + 1800, "at I3"),
  ] {
    expect due <= time_until(tab, line) <= due + 400
    expect tab.is_visible("He's thinking of the bone {bone}.")
  }
}
