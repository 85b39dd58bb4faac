// These take changes back, by Undo, by going back a day, or by starting over.
import test_tabs { css, role }
import ./helpers {
  caption, click_spot, hover_spot, open_own_garden, open_page, play_a_day, shows_hole,
}

with test_tabs

test "starting over can be undone" {
  tab = open_page()
  click_spot(tab, "E4")
  tab.click("Start over")
  expect tab.texts(css(".tool small")) == ["1 left"] and tab.is_disabled("Start over")
  tab.click("Undo")
  expect tab.texts(css(".tool small")) == ["0 left"]
}

test "a stray press of Start over doesn't cost you your own garden" {
  tab = open_own_garden()
  click_spot(tab, "A7")
  tab.click("Start over")
  tab.press("escape")
  tab.reload()
  hover_spot(tab, "A7")
  expect caption(tab) == "A7: a rose."
}

test "a step that was undone stays undone after a reload" {
  tab = open_page()
  click_spot(tab, "E4")
  tab.click("Undo")
  tab.reload()
  expect tab.texts(css(".tool small")) == ["1 left"]
}

test "a job that was lost before a reload can be tried again" {
  tab = open_page()
  play_a_day(tab)
  tab.reload()
  click_spot(tab, "E4")
  expect caption(tab) == "There are no days left. Start over to try again."
  tab.click("Try again")
  expect tab.is_visible("He's thinking of the bone at I5.")
}

test "going back a day is advised just when it's on offer, however a lost job is reached" {
  set_time_limit(120s)
  tab = open_page()
  play_a_day(tab)
  for button in each("", "Start over,Undo", "Gardens,Two Bones,Gardens,Behind the Pot").split(',') {
    if button != "" { tab.click(button) }
  }

  click_spot(tab, "E4")
  expect caption(tab).starts_with("There are no days left.")
  expect caption(tab).contains("Go back a day") == tab.is_visible(role(:button, "Go back a day"))
}

test "after a miss, going back a day keeps the layout and closes the holes" {
  tab = open_page()
  click_spot(tab, "D4")
  play_a_day(tab)
  expect tab.is_visible("Time's up, and there's no hole at E3.")
  expect shows_hole(tab, "I5")
  tab.click("Go back a day")
  expect not shows_hole(tab, "I5")
  expect tab.texts(css(".tool small")) == ["0 left"] and tab.count(css(".diary li")) == 0
}
