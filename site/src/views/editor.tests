import test_tabs { css, open_tab }
import ../helpers { delete_rules, moves, settle, tally, title }

with test_tabs

test "each rule says what it spends, and with the two buds that's all the bone used" {
  tab = open_tab("/")
  expect tab.texts(css(".spent")).filter(it => it != "")
    == ["spends 2 bone", "spends 30 bone", "spends 20 bone", "spends 54 bone"]
  expect tally(tab) == ["108 of 200", "6 of 6"]
}

test "a rule written from nothing grows what it says" {
  tab = open_tab("/")
  delete_rules(tab)
  expect tab.is_visible("With no rules, the stag grows only two buds.")
  expect tally(tab) == ["2 of 200", "0 of 6"]

  // Each hand of a straight antler climbs 0.64, so it takes ten to pass 6, and five to pass 3.
  tab.click("Add a rule")
  expect tally(tab)[0] == "20 of 200"
  tab.type("Rule 1, condition 1, amount", "3")
  expect tally(tab)[0] == "10 of 200" and tab.texts(css(".amount")) == ["3 hands"]
  tab.click("Add a condition to rule 1")
  tab.type("Rule 1, condition 2", "left")
  expect tally(tab)[0] == "6 of 200"
  tab.type("Rule 1, move", "thicken")
  expect tally(tab)[0] == "9 of 200"
}

test "growth that nothing stops uses exactly the ration" {
  tab = open_tab("/")
  delete_rules(tab)
  tab.click("Add a rule")
  expect not tab.is_visible("Bone has run out")
  tab.click("Remove Rule 1, condition 1")
  expect tab.is_visible("Bone has run out") and tally(tab)[0] == "200 of 200"
}

test "a slider takes the scale of a newly chosen test" {
  tab = open_tab("/")
  tab.type("Rule 2, condition 2", "leaning")
  expect tab.value("Rule 2, condition 2, amount") == "30"
  tab.type("Rule 2, condition 2", "thinner")
  expect tab.value("Rule 2, condition 2, amount") == "3"
}

test "there's room for seven rules" {
  tab = open_tab("/")
  tab.click("Add a rule")
  tab.click("Add a rule")
  expect moves(tab) == ["rest", "thicken", "tine_in", "bend_in", "extend", "extend", "seek"]
  expect tab.is_disabled("Add a rule")
}

test "a rule that's moved below one that catches all its tips is never used" {
  tab = open_tab("/")
  tab.focus("Move fork off an inner tine")
  for key in ["space", "down", "space"] { tab.press(key) }
  expect moves(tab) == ["rest", "thicken", "bend_in", "tine_in", "seek"]
  expect tab.texts(css("[aria-label='Rule 4'] .spent")) == ["never used"]
}

test "a slide is undone in one step, and each other change in its own" {
  tab = open_tab("/")
  expect tab.is_disabled("Undo") and tab.is_disabled("Redo")
  for angle in ["41", "45", "60"] { tab.type("Rule 3, move, amount", angle) }
  tab.type("Rule 4, move, amount", "9")
  tab.click("Delete rule 1")
  tab.click("Undo")
  expect moves(tab).size == 5 and tab.value("Rule 4, move, amount") == "9"
  tab.click("Undo")
  expect tab.value("Rule 4, move, amount") == "6" and tab.value("Rule 3, move, amount") == "60"
  tab.click("Undo")
  expect tab.value("Rule 3, move, amount") == "40" and tab.is_disabled("Undo")
  tab.click("Redo")
  expect tab.value("Rule 3, move, amount") == "60"
}

test "the keys undo and redo, even on a slider, and sliding again starts a new step" {
  tab = open_tab("/")
  tab.type("Rule 3, move, amount", "60")
  tab.press("control+z")
  expect tab.value("Rule 3, move, amount") == "40"
  tab.press("control+shift+z")
  tab.type("Rule 3, move, amount", "70")
  tab.press("control+z")
  expect tab.value("Rule 3, move, amount") == "60"
}

test "a pattern replaces the rules, and can be undone" {
  tab = open_tab("/")
  tab.click("Patterns")
  expect not tab.is_visible("My best for this autumn")
  tab.click("Coral")
  expect moves(tab) == ["rest", "thicken", "fork", "bend_up"]
  tab.click("Undo")
  expect tally(tab) == ["108 of 200", "6 of 6"]
}

test "the answer holds this autumn's sky, and is then the best to come back to" {
  tab = open_tab("/")
  tab.click("Longboat")
  tab.click("Patterns")
  tab.click("Show me an answer")
  settle(tab)
  expect title(tab) == "The Longboat is held" and not tab.is_visible("Next autumn")
  delete_rules(tab)
  tab.click("Patterns")
  tab.click("My best for this autumn")
  expect tally(tab) == ["243 of 300", "9 of 9"]
}

test "on a wide screen, a slider has room between its words and its figure" {
  tab = open_tab("/")
  (words, slider) = (tab.bounding_box("Rule 3, move"), tab.bounding_box("Rule 3, move, amount"))
  figure = tab.bounding_box(css(".amount", text: "40°"))
  expect words.x + words.width < slider.x and slider.x + slider.width < figure.x
  expect slider.width == 80.0
}
