import test_tabs { open_tab }
import ../helpers { moves, settle, tally, title }

with test_tabs

test "holding the sky leads on to the next autumn, with the same rules and a new ration" {
  tab = open_tab("/")
  settle(tab)
  expect not tab.is_visible("Next autumn")
  tab.type("Rule 2, condition 2, amount", "3")
  settle(tab)
  tab.click("Next autumn")
  expect title(tab) == "Autumn 2: The Geese"
  expect tab.value("Rule 2, condition 2, amount") == "3" and moves(tab).size == 5
  expect tally(tab)[0].ends_with(" of 220") and tally(tab)[1].ends_with(" of 7")
}

test "choosing another autumn in mid-replay lifts the sky" {
  tab = open_tab("/")
  tab.click("Let the sky settle")
  tab.type("Replay position", "330")
  tab.click("Longboat")
  expect title(tab) == "Autumn 7: The Longboat" and tab.is_visible("Let the sky settle")
}
