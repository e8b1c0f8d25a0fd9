import test_tabs { open_tab }
import ../helpers { moves, tally, title }

with test_tabs

test "a friend who opens a link sees the same autumn and the same antlers" {
  set_time_limit(2m)
  mine = open_tab("/")
  mine.click("Anvil")
  mine.type("Rule 3, move, amount", "63")
  mine.click("Share")
  mine.click("Copy link")
  expect mine.is_visible("Copied a link to these antlers.")
  query = (mine.copied() else "").cut('?').1 else ""
  friend = open_tab("/?{query}", browser: "friend")
  expect title(friend) == "Autumn 4: The Anvil" and friend.value("Rule 3, move, amount") == "63"
  expect tally(friend) == tally(mine)
}

test "looking at a link leaves one's own rules saved, and Undo brings them back" {
  tab = open_tab("/")
  tab.click("Delete rule 1")
  tab.visit("/?autumn=2&rules=fork%2030")
  expect moves(tab) == ["fork"]
  tab.visit("/")
  expect moves(tab) == ["thicken", "tine_in", "bend_in", "seek"]
  tab.visit("/?autumn=2&rules=fork%2030")
  tab.click("Undo")
  expect moves(tab) == ["thicken", "tine_in", "bend_in", "seek"]
}

test "trying a link under another autumn leaves one's own rules saved" {
  tab = open_tab("/")
  tab.click("Delete rule 1")
  tab.visit("/?autumn=2&rules=fork%2030")
  tab.click("Anvil")
  expect moves(tab) == ["fork"]
  tab.visit("/")
  expect moves(tab) == ["thicken", "tine_in", "bend_in", "seek"]
}

test "one's own rules are set aside when a link's are changed, and can be had back" {
  tab = open_tab("/")
  tab.click("Delete rule 1")
  tab.visit("/?autumn=2&rules=fork%2030")
  tab.type("Rule 1, move, amount", "12")
  expect tab.is_visible("Your other rules are now under Patterns.")
  tab.reload()
  tab.click("Patterns")
  tab.click("My earlier rules 1")
  expect moves(tab) == ["thicken", "tine_in", "bend_in", "seek"]
}

test "changes to a link's rules outlast a reload" {
  tab = open_tab("/?autumn=2&rules=fork%2030")
  tab.type("Rule 1, move, amount", "12")
  tab.reload()
  expect tab.address() == "/" and tab.value("Rule 1, move, amount") == "12"
}

test "a link can open the first autumn or the last" {
  (number, expected) = each((1, "Autumn 1: The Crown"), (7, "Autumn 7: The Longboat"))
  tab = open_tab("/?autumn={number}&rules=fork%2030")
  expect title(tab) == expected and moves(tab) == ["fork"]
}

test "a damaged link says so" {
  tab = open_tab(each("/?autumn=8&rules=rest", "/?autumn=1&rules=if%20be", "/?rules=rest"))
  expect tab.is_visible("That link is damaged, so here are your own rules.")
  expect moves(tab).size == 5
}
