import test_tabs { css, open_tab }

test "the help opens, and Escape closes it" with test_tabs {
  tab = open_tab("/")
  tab.click("How to play")
  expect tab.is_visible("Words in the rules")
  expect tab.is_visible("Hanging your own sky") and tab.is_visible("Records and challenges")
  tab.press("escape")
  expect not tab.is_visible("Words in the rules") and tab.is_focused("How to play")
}

test "the help says what a change of ration does to a record and a mark" with test_tabs {
  tab = open_tab("/")
  tab.click("How to play")
  for words in [
    "your record comes along with the same figure, if that’s no more than the new ration",
    "it stays behind when you raise the ration",
    "it stays with the ration that your friend set",
  ] {
    expect tab.has_text(css(".help"), words)
  }
}
