// These open the Help dialog.
import test_tabs
import ./helpers { open_page }

with test_tabs

test "Help explains the Move tool" {
  tab = open_page()
  tab.click("Help")
  expect tab.is_visible("To move a piece or a tree,")
}

test "Help explains challenges" {
  tab = open_page()
  tab.click("Help")
  expect tab.is_visible("Your own garden sets challenges.")
}

test "no shortcut reaches the garden from behind the help" {
  tab = open_page()
  tab.click("Help")
  tab.press("m")
  tab.press("escape")
  expect tab.is_visible("Let Mungo out")
}
