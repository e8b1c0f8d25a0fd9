import test_tabs { open_tab }

test "the help opens, and Escape closes it" with test_tabs {
  tab = open_tab("/")
  tab.click("How to play")
  expect tab.is_visible("Words in the rules")
  expect tab.is_visible("Hanging your own sky") and tab.is_visible("Records and challenges")
  tab.press("escape")
  expect not tab.is_visible("Words in the rules") and tab.is_focused("How to play")
}
