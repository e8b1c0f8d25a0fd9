import test_tabs { css, open_tab }
import ../helpers { delete_rules, moves, tally }

with test_tabs

test "each rule says what it spends, and with the two buds that's all the bone used" {
  tab = open_tab("/")
  expect tab.texts(css(".spent")).filter(it => it != "")
    == ["spends 2 bone", "spends 30 bone", "spends 20 bone", "spends 54 bone"]
  expect tally(tab) == ["108 of 200", "6 of 6"]
}

test "a rule written from nothing grows what it says" {
  tab = open_tab("/")
  delete_rules(tab)
  expect tab.is_visible("With no rules, the stag grows only two buds.")
  expect tally(tab) == ["2 of 200", "0 of 6"]

  // Each hand of a straight antler climbs 0.64, so it takes ten to pass 6, and five to pass 3.
  tab.click("Add a rule")
  expect tally(tab)[0] == "20 of 200"
  tab.type("Rule 1, condition 1, amount", "3")
  expect tally(tab)[0] == "10 of 200" and tab.texts(css(".amount")) == ["3 hands"]
  tab.click("Add a condition to rule 1")
  tab.type("Rule 1, condition 2", "left")
  expect tally(tab)[0] == "6 of 200"
  tab.type("Rule 1, move", "thicken")
  expect tally(tab)[0] == "9 of 200"
}

test "growth that nothing stops uses exactly the ration" {
  tab = open_tab("/")
  delete_rules(tab)
  tab.click("Add a rule")
  expect not tab.is_visible("Bone has run out")
  tab.click("Remove Rule 1, condition 1")
  expect tab.is_visible("Bone has run out") and tally(tab)[0] == "200 of 200"
}

test "a slider takes the scale of a newly chosen test" {
  tab = open_tab("/")
  tab.type("Rule 2, condition 2", "leaning")
  expect tab.value("Rule 2, condition 2, amount") == "30"
  tab.type("Rule 2, condition 2", "thinner")
  expect tab.value("Rule 2, condition 2, amount") == "3"
}

test "there's room for seven rules" {
  tab = open_tab("/")
  tab.click("Add a rule")
  tab.click("Add a rule")
  expect moves(tab) == ["rest", "thicken", "tine_in", "bend_in", "extend", "extend", "seek"]
  expect tab.is_disabled("Add a rule")
}

test "a rule that's moved below one that catches all its tips is never used" {
  tab = open_tab("/")
  tab.focus("Move fork off an inner tine")
  for key in ["space", "down", "space"] { tab.press(key) }
  expect moves(tab) == ["rest", "thicken", "bend_in", "tine_in", "seek"]
  expect tab.texts(css("[aria-label='Rule 4'] .spent")) == ["never used"]
}
