import test_tabs { BrowserTab, css, open_tab, role, wait }
import ../helpers {
  figures, fill, listed_skies, moves, new_sky, open_my_crown, settle, tally, title,
}

with test_tabs

fn star_names(tab: BrowserTab) -> List<Text> {
  List.filled_by(tab.count(css(".star[role=group]")), at => tab.value("Star {at + 1}, name"))
}

test "each field makes its own edit, which outlasts a reload and leaves the rules and the Crown alone" {
  set_time_limit(2m)
  tab = open_my_crown()
  fill(tab, "Name", "  Ann’s 100% sky, & more? ")
  fill(tab, "Ration", "400")
  fill(tab, "Haw, across", "-3")
  fill(tab, "Haw, up", "13")
  fill(tab, "Haw, weight", "7")
  fill(tab, "Star 3, name", "May")
  for target in ["Remove Ember", "Add a star"] { tab.click(target) }
  tab.reload()
  expect title(tab) == "Ann’s 100% sky, & more?" and tally(tab)[0].ends_with(" of 400")
  expect moves(tab) == ["rest", "thicken", "tine_in", "bend_in", "seek"]
  tab.click("Stars")
  expect star_names(tab) == ["Rowan", "May", "Sloe", "Bramble", "Cinder", "Star 6"]
  expect figures(tab, "May") == "-3 13 7" and figures(tab, "Star 6") == "0 8 1"
  tab.click("Crown")
  expect tally(tab) == ["108 of 200", "6 of 6"] and not tab.is_visible(role(:tab, "Stars"))
}

test "an edit that would break a limit changes nothing, and says why" {
  set_time_limit(2m)
  tab = open_my_crown()
  settle(tab)
  for (field, typed, why) in [
    ("Haw, up", "14", "Stars hang from −11 to 11 across, and 3 to 13 up."),
    ("Haw, across", "1", "Haw and Sloe must be at least 2 hands apart."),
    ("Haw, weight", "10", "A star weighs from 1 to 9 stones."),
    ("Star 3, name", "Rowan", "Another star is already called Rowan."),
    ("Star 3, name", " ", "A name has from 1 to 24 characters."),
    ("Ration", "19", "A ration is from 20 to 400 units of bone."),
  ] {
    before = tab.value(field)
    fill(tab, field, typed)
    expect tab.texts(css(".complaint")) == [why] and tab.value(field) == before
  }

  expect tab.is_disabled("Undo") and title(tab) == "Fallen: My sky"
  fill(tab, "Ration", "20")
  expect tab.count(css(".complaint")) == 0
}

test "the reason for a refusal stays for six seconds, however soon it follows another" {
  tab = open_my_crown()
  fill(tab, "Ration", "19")
  wait(4s)
  fill(tab, "Ember, weight", "10")
  wait(4s)
  expect tab.texts(css(".complaint")) == ["A star weighs from 1 to 9 stones."]
  wait(3s)
  expect tab.count(css(".complaint")) == 0
}

test "a thirteenth star is refused, and so is removing one of the last two" {
  set_time_limit(2m)
  tab = open_my_crown()
  for _ in 0..7 { tab.press_in("Add a star", "enter") }
  expect star_names(tab).size == 12 and tab.is_visible("A sky has room for only 12 stars.")
  tab.focus("Remove Ember")
  for _ in 0..11 { tab.press("enter") }
  expect star_names(tab) == ["Star 11", "Star 12"]
    and tab.is_visible("A sky needs at least 2 stars.")
}

test "an edit by the arrow keys closes the replay, and the form fits a phone" {
  tab = open_my_crown()
  tab.resize(360, 700)
  settle(tab)
  tab.press_in("Haw, up", "down")
  expect figures(tab, "Haw") == "-2 10 2" and tab.is_visible("Let the sky settle")
  expect not tab.overflows_horizontally(css("html, .sky-form"))
}

test "Undo and Redo go through rules and skies in one order, and show the sky that they change" {
  set_time_limit(2m)
  tab = open_my_crown()
  fill(tab, "Name", "First")
  for target in ["Rules", "Delete rule 1"] { tab.click(target) }
  new_sky(tab)
  fill(tab, "Ration", "99")
  for target in ["Rules", "Geese", "Undo"] { tab.click(target) }
  expect title(tab) == "My sky" and tally(tab)[0].ends_with(" of 200") and moves(tab).size == 4
  tab.click("Undo")
  expect moves(tab).size == 5 and listed_skies(tab) == ["First", "My sky"]
  tab.click("Undo")
  expect listed_skies(tab) == ["My sky", "My sky"] and tab.is_disabled("Undo")
  tab.click("Redo")
  expect title(tab) == "First" and moves(tab).size == 5
  for _ in 0..2 { tab.click("Redo") }
  tab.reload()
  expect title(tab) == "My sky" and tally(tab)[0].ends_with(" of 99") and moves(tab).size == 4
}

test "a sky's edit parts two slides of one slider, and a new edit ends Redo" {
  set_time_limit(2m)
  tab = open_my_crown()
  tab.click("Rules")
  for angle in ["41", "42"] { tab.type("Rule 3, move, amount", angle) }
  tab.click("Stars")
  fill(tab, "Ration", "150")
  tab.click("Rules")
  for angle in ["43", "44"] { tab.type("Rule 3, move, amount", angle) }
  for (step, angle, ration) in [
    ("Undo", "42", 150),
    ("Undo", "42", 200),
    ("Undo", "40", 200),
    ("Redo", "42", 200),
  ] {
    tab.click(step)
    expect tab.value("Rule 3, move, amount") == angle and tally(tab)[0].ends_with(" of {ration}")
    expect tab.is_disabled("Undo") == (angle == "40") and tab.is_enabled("Redo")
  }

  tab.click("Stars")
  fill(tab, "Name", "Ring")
  expect tab.is_disabled("Redo")
}

test "the keys undo an edit from its own field, unless I'm still typing there" {
  tab = open_my_crown()
  fill(tab, "Cinder, weight", "9")
  tab.press("control+z")
  expect figures(tab, "Cinder") == "8 10 2"
  tab.press("control+shift+z")
  tab.type("Name", "Half a na")
  tab.press("control+z")
  expect figures(tab, "Cinder") == "8 10 9"
}

test "a number that isn't whole changes nothing, and says why" {
  tab = open_my_crown()
  tab.type("Haw, up", each("9.5", "", "-"))
  tab.press("tab")
  expect figures(tab, "Haw") == "-2 11 2" and tab.is_disabled("Undo")
  expect tab.texts(role(:alert)) == ["That has to be a whole number."]
}

test "Undo and Redo pass over a deleted sky's edits, and don't bring it back" {
  set_time_limit(2m)
  tab = open_tab("/")
  tab.click("Delete rule 1")
  new_sky(tab)
  for target in ["Add a star", "Add a star", "My skies", "Delete My sky", "Delete", "Undo"] {
    tab.click(target)
  }

  expect moves(tab).size == 5
  for _ in 0..2 { tab.click("Redo") }
  expect moves(tab).size == 4 and tab.is_disabled("Redo") and listed_skies(tab).is_empty()
}

test "two tabs each keep the other's sky, and the edits to it" {
  set_time_limit(2m)
  (one, other) = (open_tab("/"), open_tab("/"))
  for (tab, name) in [(one, "One"), (other, "Other")] {
    new_sky(tab)
    fill(tab, "Name", name)
  }

  fill(one, "Name", "One again")
  for tab in [one, other] {
    tab.reload()
    expect listed_skies(tab) == ["One again", "Other"]
  }
}

test "another tab's edit to the same sky closes my replay, and my Undo doesn't lose it" {
  set_time_limit(2m)
  tab = open_my_crown()
  fill(tab, "Haw, weight", "5")
  settle(tab)
  other = open_tab("/")
  for target in ["Stars", "Remove Cinder"] { other.click(target) }
  expect tab.is_visible("Let the sky settle")
  tab.click("Undo")
  expect tab.is_visible("Another tab has changed this sky, so it stays as it is.")
  expect star_names(other).size == 5 and figures(other, "Haw") == "-2 11 5"
}

test "another tab's work on a different sky leaves my replay and my Undo alone" {
  set_time_limit(2m)
  tab = open_my_crown()
  fill(tab, "Haw, weight", "5")
  settle(tab)
  other = open_my_crown()
  fill(other, "Name", "Other")
  expect title(tab) == "Fallen: My sky"
  tab.click("Undo")
  expect figures(tab, "Haw") == "-2 11 2" and figures(other, "Haw") == "-2 11 5"
}
