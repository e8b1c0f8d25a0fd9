import test_tabs { css, open_tab }
import ./helpers {
  anns_sky, caption, copy_address, crown_link, figures, fill, listed_skies, new_sky,
  open_held_crown, open_my_crown, open_with_rules, pick, settle, tally, title,
}
import ./model/samples { crown, fork_text, forks_at }

with test_tabs

test "holding my sky sets its record, with no gold, and that outlasts a new name and a reload" {
  set_time_limit(2m)
  tab = open_my_crown(rules: fork_text)
  expect tally(tab) == ["120 of 200", "6 of 6"] and listed_skies(tab) == ["My sky"]
  settle(tab)
  expect title(tab) == "Held: My sky" and caption(tab).starts_with("All 6 stars rest on 120 units")
  expect listed_skies(tab) == ["My sky held on 120"] and tab.count(css(".years .award")) == 0
  fill(tab, "Name", anns_sky)
  tab.reload()
  expect title(tab) == anns_sky and listed_skies(tab) == ["{anns_sky} held on 120"]
}

test "the caption gives my record, and not the bone that's used by the rules in my editor" {
  set_time_limit(2m)
  tab = open_my_crown(rules: forks_at(32))
  hint = "Drag the stars to hang them where you like."
  expect caption(tab) == "{hint} Hold the sky, and you can challenge a friend."
  settle(tab)
  pick(tab, "Coral")
  expect caption(tab) == "{hint} Your record is 124. Share it, and challenge a friend."
}

test "the record goes when a star is reweighed, and Undo brings it back" {
  set_time_limit(2m)
  tab = open_held_crown(name: anns_sky)
  fill(tab, "Cinder, weight", "9")
  expect listed_skies(tab) == [anns_sky]
  settle(tab)
  expect title(tab) == "Broken: {anns_sky}"
  expect caption(tab)
    .starts_with("3 of 6 stars fell. The right beam, at the skull, gave way first.")
  tab.click("Undo")
  expect figures(tab, "Cinder") == "8 10 2" and listed_skies(tab) == ["{anns_sky} held on 120"]
}

test "each ration has its own record" {
  set_time_limit(2m)
  tab = open_held_crown(name: anns_sky)
  fill(tab, "Ration", "119")
  expect listed_skies(tab) == [anns_sky]
  settle(tab)
  expect listed_skies(tab) == ["{anns_sky} held on 119"]
  fill(tab, "Ration", "118")
  settle(tab)
  expect caption(tab).starts_with("1 of 6 stars fell. No tip reached Bramble.")
  fill(tab, "Ration", "200")
  expect listed_skies(tab) == ["{anns_sky} held on 120"]
}

test "a sky that's the same has my best too, and the Crown doesn't" {
  set_time_limit(2m)
  tab = open_held_crown(name: anns_sky)
  tab.click("Crown")
  tab.click("Patterns")
  expect not tab.has_text(css("[role=menu]"), "My best")
  tab.click("Coral")
  new_sky(tab)
  expect listed_skies(tab) == ["{anns_sky} held on 120", "My sky held on 120"]
  pick(tab, "My best for this sky")
  expect tally(tab)[0] == "120 of 200"
}

test "the Crown's record isn't my sky's" {
  tab = open_with_rules(fork_text)
  settle(tab)
  new_sky(tab)
  expect tab.texts(css(".years .award")) == ["held thriftily on 120"]
    and listed_skies(tab) == ["My sky"]
}

test "a thrifty record in one tab survives a wasteful one in another" {
  set_time_limit(2m)
  wasteful = open_tab("/")
  pick(wasteful, "Show me an answer")
  new_sky(wasteful)
  thrifty = open_with_rules(fork_text)
  for tab in [thrifty, wasteful] { tab.click("Let the sky settle") }
  for tab in [thrifty, wasteful] { tab.click("Skip to the end") }
  expect caption(wasteful).starts_with("All 6 stars rest on 194 units")
  expect listed_skies(wasteful) == ["My sky held on 120"]
}

test "an autumn's borrowed rules earn nothing under my sky" {
  tab = open_tab("/?autumn=1&rules={fork_text.percent_encode()}")
  new_sky(tab)
  settle(tab)
  expect caption(tab).ends_with("so they set no record.") and listed_skies(tab) == ["My sky"]
}

test "the record shows in the list on a phone" {
  tab = open_held_crown(name: anns_sky)
  tab.resize(360, 700)
  tab.click("My skies")
  bone = tab.bounding_box(css(".entry .award small"))
  expect bone.width > 10.0 and bone.x + bone.width < 360.0
}

// The compiler keeps other modules from writing these files, but can't tell this module's own
// functions apart. So this uses all of them, and watches a sky and a score that none should change.
test "nothing but its own edits and outcomes writes over a sky, its record or its mark" {
  set_time_limit(4m)
  tab = open_with_rules(fork_text)
  tab.visit(crown_link("mark=130", 200))
  settle(tab)
  expect listed_skies(tab) == ["Ring mark 130 held thriftily on 120"]
  id = (tab.stored(:local, "antlers.shown") else "").replace(`"`, "")
  keys: List<Text> = ["antlers.skies/{id}", "antlers.scores/{crown().shape()}"]
  before = keys.map(key => tab.stored_file(key)?.text())
  expect before.all(text => text is not none)

  // Under that sky, and under an autumn.
  for place in ["Rules", "Crown"] {
    tab.click(place)
    pick(tab, "Coral")
    settle(tab)
    for target in ["Delete rule 1", "Undo", "Redo", "Share", "Close", "How to play", "Close"] {
      tab.click(target)
    }

    expect keys.map(key => tab.stored_file(key)?.text()) == before
  }

  // Under other skies, from their making to their deleting.
  new_sky(tab)
  pick(tab, "My best for this sky")
  for (field, typed) in [("Name", "Other"), ("Ration", "150"), ("Cinder, weight", "1")] {
    fill(tab, field, typed)
  }

  for target in ["Undo", "Redo"] { tab.click(target) }
  settle(tab)
  expect listed_skies(tab)[1] == "Other held on 120"
  tab.visit(copy_address(tab, "My antlers"))
  for target in ["My skies", "Delete Other", "Delete"] { tab.click(target) }
  tab.visit(crown_link("mark=50", 160))
  tab.reload()
  expect listed_skies(tab) == ["Ring mark 130 held thriftily on 120", "Ring mark 50"]
  expect keys.map(key => tab.stored_file(key)?.text()) == before
}
