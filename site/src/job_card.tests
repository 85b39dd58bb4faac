import test_tabs { becomes_true, css, wait }
import ./helpers { caption, click_spot, color_of, open_page, play_a_day }

with test_tabs

const deep_hole = "#38251a"

test "the first job, watched from start to finish" {
  tab = open_page()
  click_spot(tab, "E4")
  tab.click("Let Mungo out")
  expect color_of(tab, "E3", down: 12.0) != deep_hole
  expect becomes_true(5s, () => tab.texts(css(".diary li")) == ["E3: nothing there"])
  expect tab.count(css(".verdict")) == 0
  expect becomes_true(20s, () => tab.count(css(".verdict")) == 1)
  expect tab.texts(css(".diary li"))
    == ["E3: nothing there", "I5: found a bone", "I3: buried it again"]
  expect color_of(tab, "E3", down: 12.0) == deep_hole

  // The sapling has been picked for the player.
  click_spot(tab, "E3")
  expect tab.is_visible("A gold rosette! You fooled him with 1 piece.")
  expect tab.texts(css(".facts li")) == ["Day 1 of 1", "1 of 1 planted", "Gold: 1 piece"]
}

test "after a miss, going back a day keeps the layout and closes the holes" {
  tab = open_page()
  click_spot(tab, "D4")
  play_a_day(tab)
  expect tab.is_visible("Time's up, and there's no hole at E3.")
  expect color_of(tab, "I5", down: 12.0) == deep_hole
  tab.click("Go back a day")
  expect color_of(tab, "I5", down: 12.0) != deep_hole
  expect tab.texts(css(".tool small")) == ["0 left"] and tab.count(css(".diary li")) == 0
}

test "the garden can't be changed while he's out, and Undo calls him back" {
  tab = open_page()
  click_spot(tab, "E4")
  tab.double_click("Let Mungo out")
  wait(1s)
  click_spot(tab, "E3")
  expect caption(tab) == "Mungo is out, so the garden will have to wait."
  expect tab.is_visible("0 of 1 planted")
  tab.click("Undo")
  expect tab.is_visible("Let Mungo out") and tab.texts(css(".tool small")) == ["0 left"]
}
