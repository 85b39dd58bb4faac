// These change gardens, and read the rosettes in the gallery.
import test_tabs { css }
import ./helpers {
  caption, click_spot, open_garden, open_own_garden, open_page, play_a_day, use_tool,
}

with test_tabs

test "a rosette is kept after starting over, and after a reload" {
  tab = open_page()
  click_spot(tab, "E4")
  play_a_day(tab)
  click_spot(tab, "E3")
  tab.click("Next garden")
  expect tab.is_visible("Gnome from Gnome") and tab.is_disabled("Undo")
  open_garden(tab, "Behind the Pot")
  tab.click("Start over")
  tab.reload()
  expect tab.is_visible("0 of 1 planted")
  tab.click("Gardens")
  expect tab.texts(css(".choice"))[..2] == ["Behind the Pot gold", "Gnome from Gnome"]
}

test "leaving a garden ends its outing and puts down its tool" {
  tab = open_own_garden()
  use_tool(tab, "Pond", "A7")
  tab.click("Let Mungo out")
  open_garden(tab, "Behind the Pot")
  click_spot(tab, "E4")
  expect caption(tab) == "E4: a pot."
}
