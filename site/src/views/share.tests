import test_tabs { css, open_tab }
import ../helpers {
  anns_sky, can_challenge, caption, copy_address, crown_link, figures, fill, listed_skies, moves,
  new_sky, open_held_crown, open_my_crown, pick, settle, tally, title, twins_link,
}

with test_tabs

test "a friend who opens a link sees the same autumn and the same antlers" {
  set_time_limit(2m)
  mine = open_tab("/")
  mine.click("Anvil")
  mine.type("Rule 3, move, amount", "63")
  mine.click("Share")
  mine.click("Copy link")
  expect mine.is_visible("Copied a link to these antlers.")
  query = (mine.copied() else "").cut('?').1 else ""
  friend = open_tab("/?{query}", browser: "friend")
  expect title(friend) == "Autumn 4: The Anvil" and friend.value("Rule 3, move, amount") == "63"
  expect tally(friend) == tally(mine)
}

test "looking at a link leaves one's own rules saved, and Undo brings them back" {
  tab = open_tab("/")
  tab.click("Delete rule 1")
  tab.visit("/?autumn=2&rules=fork%2030")
  expect moves(tab) == ["fork"]
  tab.visit("/")
  expect moves(tab) == ["thicken", "tine_in", "bend_in", "seek"]
  tab.visit("/?autumn=2&rules=fork%2030")
  tab.click("Undo")
  expect moves(tab) == ["thicken", "tine_in", "bend_in", "seek"]
}

test "trying a link under another autumn leaves one's own rules saved" {
  tab = open_tab("/")
  tab.click("Delete rule 1")
  tab.visit("/?autumn=2&rules=fork%2030")
  tab.click("Anvil")
  expect moves(tab) == ["fork"]
  tab.visit("/")
  expect moves(tab) == ["thicken", "tine_in", "bend_in", "seek"]
}

test "one's own rules are set aside when a link's are changed, and can be had back" {
  tab = open_tab("/")
  tab.click("Delete rule 1")
  tab.visit("/?autumn=2&rules=fork%2030")
  tab.type("Rule 1, move, amount", "12")
  expect tab.is_visible("Your other rules are now under Patterns.")
  tab.reload()
  tab.click("Patterns")
  tab.click("My earlier rules 1")
  expect moves(tab) == ["thicken", "tine_in", "bend_in", "seek"]
}

test "changes to a link's rules outlast a reload" {
  tab = open_tab("/?autumn=2&rules=fork%2030")
  tab.type("Rule 1, move, amount", "12")
  tab.reload()
  expect tab.address() == "/" and tab.value("Rule 1, move, amount") == "12"
}

test "a link can open the first autumn or the last" {
  (number, expected) = each((1, "Autumn 1: The Crown"), (7, "Autumn 7: The Longboat"))
  tab = open_tab("/?autumn={number}&rules=fork%2030")
  expect title(tab) == expected and moves(tab) == ["fork"]
}

test "a damaged link says so" {
  tab = open_tab(each("/?autumn=8&rules=rest", "/?autumn=1&rules=if%20be", "/?rules=rest"))
  expect tab.is_visible("That link is damaged, so here are your own rules.")
  expect moves(tab).size == 5
}

test "an address with an autumn is only a link if it has rules, and is never a sky's" {
  (address, name, bone, rules) = each(
    ("/?autumn=2", "Autumn 1: The Crown", "108 of 200", 5),
    ("/?autumn=1&rules=", "Autumn 1: The Crown", "2 of 200", 0),
    (crown_link("autumn=2&rules=extend&mark=130", 200), "Autumn 2: The Geese", "220 of 220", 1),
    (crown_link("autumn=2&mark=130", 200), "Autumn 1: The Crown", "108 of 200", 5),
  )
  tab = open_tab(address)
  expect title(tab) == name and tally(tab)[0] == bone and moves(tab).size == rules
  expect tab.count(css(".toast")) == 0 and listed_skies(tab).is_empty()
}

test "a challenge is only offered while I have a record for that very sky" {
  set_time_limit(2m)
  tab = open_held_crown(name: anns_sky)
  expect can_challenge(tab)
  fill(tab, "Cinder, weight", "9")
  expect not can_challenge(tab)
  tab.click("Undo")
  expect can_challenge(tab)
}

test "a friend takes up my challenge with their own rules, and earns gold at the mark" {
  set_time_limit(4m)
  mine = open_held_crown(name: anns_sky)

  // The mark is my record, and not what the rules in my editor use.
  pick(mine, "Coral")
  link = copy_address(mine, "A challenge")
  expect not link.contains("rules")
  friend = open_tab(link, browser: "friend")
  expect friend.is_visible("Added “{anns_sky}” to My skies.") and title(friend) == anns_sky
  expect caption(friend).starts_with("The mark to match is 120.")
  expect tally(friend) == ["108 of 200", "6 of 6"] and friend.is_disabled("Undo")
  settle(friend)
  expect title(friend) == "Fallen: {anns_sky}" and not can_challenge(friend)

  pick(friend, "Oak")
  friend.type("Rule 3, condition 1, amount", "5")
  friend.type("Rule 3, condition 2, amount", "2")
  for (angle, award) in [("32", "held on 124"), ("31", "held thriftily on 120")] {
    friend.type("Rule 3, move, amount", angle)
    settle(friend)
    expect listed_skies(friend) == ["{anns_sky} mark 120 {award}"]
    expect caption(friend).ends_with("earns a gold star.") == (angle == "31")
  }

  friend.visit(link)
  expect listed_skies(friend).size == 1
  friend.click("Stars")
  fill(friend, "Cinder, weight", "3")
  friend.reload()
  expect listed_skies(friend) == [anns_sky] and not caption(friend).contains("mark")
  friend.visit(link)
  expect listed_skies(friend) == [anns_sky, "{anns_sky} mark 120 held thriftily on 120"]
  friend.click("Stars")
  expect figures(friend, "Cinder") == "8 10 2"
  for target in ["My skies", anns_sky] { friend.click(target) }
  expect figures(friend, "Cinder") == "8 10 3"
}

test "my antlers hold my sky for a friend, but are borrowed, and bring no mark" {
  set_time_limit(2m)
  friend = open_tab(copy_address(open_held_crown(name: anns_sky), "My antlers"), browser: "friend")
  friend.reload()
  settle(friend)
  expect title(friend) == "Held: {anns_sky}"
  expect caption(friend)
    == "All 6 stars rest on 120 units of bone. These rules are borrowed, so they set no record."
  expect listed_skies(friend) == [anns_sky] and not can_challenge(friend)
  friend.click("Undo")
  expect tally(friend)[0] == "108 of 200" and title(friend) == anns_sky
}

test "names of any characters, and of any size in bytes, come through a link" {
  set_time_limit(2m)
  name = each(`"#?=+%25\ <b>,]`, "👩‍👩‍👧".repeat(24), "z{"\u{301}".repeat(4000)}")
  mine = open_my_crown()
  for field in ["Name", "Star 1, name"] {
    mine.type(field, "")
    mine.paste(field, name)
    mine.press("enter")
  }

  friend = open_tab(copy_address(mine, "My antlers"), browser: "friend")
  friend.click("Stars")
  expect friend.value("Name") == name and friend.value("Star 1, name") == name
}

test "a link shows my oldest sky that's the same, under my name for it, and the lower mark stays" {
  set_time_limit(2m)
  tab = open_tab(twins_link("mark=50"))
  new_sky(tab)
  for (mark, lowest) in [(40, 40), (45, 40)] {
    tab.visit(twins_link("mark={mark}", name: "Pair"))
    expect tab.is_visible("That sky is already in My skies, as “Twins”.") and title(tab) == "Twins"
    expect listed_skies(tab) == ["Twins mark {lowest}", "My sky mark {lowest}"]
  }
}

test "a second link opens in the same tab, though only its sky differs" {
  tab = open_tab(twins_link("mark=50"))
  tab.visit(twins_link("mark=50", across: 8, name: "Pair"))
  expect title(tab) == "Pair" and listed_skies(tab) == ["Twins mark 50", "Pair mark 50"]
}

test "a sky that came by a link stays deleted after a reload" {
  tab = open_tab(twins_link("mark=50"))
  for target in ["My skies", "Delete Twins", "Delete"] { tab.click(target) }
  tab.reload()
  expect listed_skies(tab).is_empty() and title(tab) == "Autumn 1: The Crown"
}

test "a damaged link to a sky says so once, and saves nothing" {
  set_time_limit(2m)
  tab = open_tab(twins_link("mark=50"))
  tab.click("Geese")
  tab.visit(
    each(
      twins_link("mark=40", across: 4),
      twins_link("rules=rest", across: 4),
      twins_link("mark=1"),
      twins_link("mark=61", across: 8),
      twins_link("rules=fly", across: 8),
      "/?mark=40",
      "/?mark=40#sky=%5B%2",
    )
  )
  expect tab.count(css(".toast"), showing: "That link is damaged, so here are your own rules.") == 1
  expect listed_skies(tab) == ["Twins mark 50"]
  expect title(tab) == "Autumn 2: The Geese" and moves(tab).size == 5
}
