import json
import random
import test_tabs { BrowserTab, css, open_tab, role, wait }
import ./helpers {
  awards, caption, earlier_entries, listed_skies, moves, new_sky, open_phone, open_with,
  open_with_rules, pick, save_rules, settle, tally, title,
}
import ./model/patterns { answers }
import ./model/samples { fork_text, forks_at, parsed, thrifty_text }

with test_tabs

test "the rules and the autumn outlast a reload" {
  tab = open_tab("/")
  tab.click("Delete rule 4")
  tab.click("Ladle")
  tab.reload()
  expect moves(tab) == ["rest", "thicken", "tine_in", "seek"]
    and title(tab) == "Autumn 3: The Ladle"
}

test "the last autumn outlasts a reload too" {
  tab = open_tab("/")
  tab.click("Longboat")
  tab.reload()
  expect title(tab) == "Autumn 7: The Longboat"
}

test "choosing an autumn in a tab that was left open keeps the rules written in another" {
  set_time_limit(2m)
  stale = open_tab("/")
  busy = open_tab("/")
  busy.click("Delete rule 1")
  busy.close()
  stale.click("Anvil")
  stale.reload()
  expect moves(stale) == ["thicken", "tine_in", "bend_in", "seek"]
}

// The starting rules, with the first one deleted.
const my_four: List<Text> = ["thicken", "tine_in", "bend_in", "seek"]

test "comparing my rules with a link's by Undo and Redo doesn't lose them" {
  set_time_limit(2m)
  tab = open_tab("/")
  tab.click("Delete rule 1")
  tab.visit("/?autumn=2&rules=fork%2030")
  tab.click("Undo")
  tab.click("Redo")
  expect moves(tab) == ["fork"] and tab.is_visible("Your other rules are now under Patterns.")
  tab.reload()
  expect earlier_entries(tab) == ["My earlier rules 1"]
  expect moves(tab) == my_four
}

test "picking from Patterns sets my rules aside once, until I remove them" {
  set_time_limit(2m)
  tab = open_tab("/")
  tab.click("Delete rule 1")
  expect not tab.is_visible("Your other rules are now under Patterns.")
  pick(tab, "Coral")
  expect tab.is_visible("Your other rules are now under Patterns.")
  pick(tab, "Oak")
  tab.reload()
  expect moves(tab) == ["rest", "thicken", "fork", "seek"]
  expect earlier_entries(tab) == ["My earlier rules 1"]
  pick(tab, "My earlier rules 1")
  expect moves(tab) == my_four
  pick(tab, "Coral")
  expect earlier_entries(tab) == ["My earlier rules 1"]
  pick(tab, "Remove my earlier rules 1")
  tab.reload()
  expect earlier_entries(tab).is_empty() and moves(tab) == ["rest", "thicken", "fork", "bend_up"]
}

test "the keys remove just the entry that was chosen, from a draft that an older page saved" {
  tab = open_with(
    "antlers.draft",
    `{"year":0,"rules":"rest","set_aside":["fly","fork 11"," fork 12","fork 13"]}`,
  )
  tab.press_in("Patterns", "enter")
  for key in ["end", "up", "up"] { tab.press(key) }
  expect tab.is_focused("Remove my earlier rules 2")
  tab.press("enter")
  expect tab.is_visible("Removed those rules from Patterns.") and tab.is_focused("Patterns")
  expect saved_draft(tab).set_aside == ["fly", "fork 11", "fork 13"] and moves(tab) == ["rest"]
}

test "on a phone, each of twenty entries can be picked and removed" {
  set_time_limit(4m)
  forks = List.filled_by(20, index => "fork {11 + index}")
  tab = open_phone(width: 360, height: 640)
  tab.store(:local, "antlers.draft", `{"year":0,"rules":"","set_aside":` + json.encode(forks) + "}")
  tab.visit("/")
  tab.tap("Patterns")
  menu = tab.bounding_box(role(:menu))
  expect menu.x >= 0.0 and menu.x + menu.width <= 360.0
  expect menu.y >= 0.0 and menu.y + menu.height <= 640.0
  tab.scroll_by(role(:menu), 0.0, 2000.0)
  last = tab.bounding_box("My earlier rules 20")
  expect menu.y <= last.y and last.y + last.height <= menu.y + menu.height
  tab.press("escape")
  for number in reverse 1..=20 {
    for target in ["Patterns", "My earlier rules {number}"] { tab.tap(target) }
    expect tab.value("Rule 1, move, amount") == "{10 + number}"
  }

  for number in reverse 1..=20 {
    for target in ["Patterns", "Remove my earlier rules {number}"] { tab.tap(target) }
    expect saved_draft(tab).set_aside == forks[..number - 1]
  }
}

// The claims on a Draft trust each control to say which rules it changed.
test "no control loses rules that another tab has saved meanwhile" {
  set_time_limit(2m)
  tab = open_tab("/")
  tab.click("Delete rule 1")
  tab.type("Rule 2, move, amount", "50")
  control = each("Anvil", "Add a rule", "Undo", "Redo", "slide", "reorder", "Coral")
  if control == "Redo" { tab.click("Undo") }
  save_rules(tab, "fork 77")
  match control {
    "slide" => tab.type("Rule 2, move, amount", "60")
    "reorder" => {
      tab.focus("Move thicken")
      for key in ["space", "down", "space"] { tab.press(key) }
    }
    "Coral" => for target in ["Patterns", "Coral"] { tab.click(target) }
    else => tab.click(control)
  }

  expect (tab.stored(:local, "antlers.draft") else "").contains("fork 77")
}

test "when nothing can be saved, the page says so, and doesn't take the old rules for another's" {
  tab = open_with_rules("fork 30")
  tab.set_storage_full(true)
  for angle in ["31", "32"] { tab.type("Rule 1, move, amount", angle) }
  expect tab.is_visible("Your changes couldn't be saved on this device.")
  expect not tab.is_visible("Your other rules are now under Patterns.")
}

test "undoing, redoing and sliding further each lift the sky, and are saved" {
  set_time_limit(2m)
  tab = open_tab("/")
  tab.type("Rule 3, move, amount", "50")
  (step, angle) = each(("Undo", "40"), ("Redo", "50"), ("slide", "60"))
  if step == "Redo" { tab.click("Undo") }
  settle(tab)
  if step == "slide" { tab.type("Rule 3, move, amount", "60") } else { tab.click(step) }
  expect tab.is_visible("Let the sky settle")
  tab.reload()
  expect tab.value("Rule 3, move, amount") == angle
}

test "a replay that's left to play notes the record when it reaches its ending" {
  set_time_limit(2m)
  tab = open_with_rules(notation.write(answers[0]))
  tab.set_frame_rate(4)
  tab.click("Let the sky settle")
  wait(5s)
  expect title(tab) == "The weight comes down" and awards(tab).is_empty()
  wait(3s)
  expect title(tab) == "The Crown is held" and awards(tab) == ["held on 194"]
}

test "an autumn is only marked once its sky is seen to be held" {
  tab = open_tab("/")
  settle(tab)
  tab.type("Rule 2, condition 2, amount", "3")
  tab.click("Let the sky settle")
  expect awards(tab).is_empty()
  tab.click("Skip to the end")
  expect caption(tab)
    == "All 6 stars rest on 194 units of bone. A thrifty stag could do it with 120."
  tab.reload()
  expect awards(tab) == ["held on 194"] and tab.count(css(".thrifty")) == 0
}

test "a screen reader is told a record's bone, at every width" {
  set_time_limit(2m)
  tab = open_with_rules(notation.write(answers[0]))
  settle(tab)
  for width in [1300, 1100, 800, 560, 360] {
    tab.resize(width, 800)
    expect awards(tab) == ["held on 194"]
    expect not tab.overflows_horizontally(css("html"))
  }
}

test "a thrifty record in one tab survives a wasteful one in another" {
  set_time_limit(2m)
  wasteful = open_tab("/")
  wasteful.type("Rule 2, condition 2, amount", "3")
  thrifty = open_with_rules(thrifty_text)
  thrifty.click("Let the sky settle")
  wasteful.click("Let the sky settle")
  thrifty.click("Skip to the end")
  wasteful.click("Skip to the end")
  expect caption(thrifty).ends_with("earns a gold star.")
  expect awards(wasteful) == ["held thriftily on 86"] and wasteful.count(css(".thrifty")) == 1
}

test "exactly the thrifty amount earns a gold star, both in the ending and on the autumn's tab" {
  tab = open_with_rules(fork_text)
  settle(tab)
  expect caption(tab)
    == "All 6 stars rest on 120 units of bone. That’s thrifty, and earns a gold star."
  expect tab.texts(css(".award.thrifty")) == ["held thriftily on 120"]
}

test "each autumn's record is judged by its own thrifty amount" {
  // The first two autumns are thrifty on 120 and 140.
  crown = "if perch and right then rest, if perch and thinner 4 then thicken, if perch then rest, "
    + "if beam and thinner 4 then thicken, if longer 5 and fewer 2 then fork 25, seek 9"
  geese = "if perch then rest, if beam and thinner 3 then thicken, "
    + "if beam and longer 3 then tine_in 52, if beam then bend_in 3, seek 14"
  var earned = Records()
  for year, rules in [crown, geese] { earned.note(year, parsed(rules), none) }
  tab = open_with("antlers.records", earned.write())
  expect awards(tab) == ["held on 121", "held thriftily on 140"]
  expect tab.texts(css(".thrifty small")) == ["140"]
}

test "a record whose rules don't hold the sky earns nothing, and doesn't block one that does" {
  set_time_limit(2m)
  rules = each("rest", "fly")
  tab = open_with("antlers.records", `{"bests":[[0,{"bone":2,"rules":"` + rules + `"}]]}`)
  expect awards(tab).is_empty()
  tab.type("Rule 2, condition 2, amount", "3")
  settle(tab)
  tab.reload()
  expect awards(tab) == ["held on 194"]
}

test "holding the last autumn that was left ends the fable" {
  set_time_limit(2m)
  var others = Records()
  for year in 1..7 { others.note(year, answers[year], none) }
  tab = open_with("antlers.records", others.write())
  tab.type("Rule 2, condition 2, amount", "3")
  settle(tab)
  expect caption(tab).ends_with("the sky begins to rise.")

  // Borrowed rules don't get the credit.
  tab.visit("/?autumn=2&rules={notation.write(answers[1])}")
  settle(tab)
  expect caption(tab).ends_with("so they set no record.")
}

test "the fable doesn't end while any autumn is left" {
  set_time_limit(2m)
  left = each(0, 6)
  var others = Records()
  for year in 0..7 {
    if year != left { others.note(year, answers[year], none) }
  }

  tab = open_with("antlers.records", others.write())
  tab.click("Geese held on 154")
  tab.click("Patterns")
  tab.click("Show me an answer")
  settle(tab)
  expect caption(tab).ends_with("A thrifty stag could do it with 140.")
}

// These are the very texts that the page saved in January 2027, so they mustn't follow the code.
test "what an earlier page saved still opens" {
  set_time_limit(2m)
  id = "01a40051-6a80-753f-bf9f-8220c8f8938c"
  coral = "if forked 3 and longer 3 then rest, if beam and thinner 4 then thicken, "
    + "if longer 3 then fork 24, bend_up 5"
  stars = `{"name":"Ember","across":-8,"up":10,"weight":2},`
    + `{"name":"Rowan","across":-5,"up":13,"weight":1},`
    + `{"name":"Haw","across":-2,"up":11,"weight":2},`
    + `{"name":"Sloe","across":2,"up":11,"weight":2},`
    + `{"name":"Bramble","across":5,"up":13,"weight":1},`
    + `{"name":"Cinder","across":8,"up":10,"weight":2}`
  tab = open_tab("/")
  tab.store(:local, "antlers.shown", json.quote(id))
  tab.store(
    :local,
    "antlers.draft",
    json.fill(`{"year":0,"rules":?,"set_aside":[?]}`, coral, forks_at(32)),
  )
  tab.store(
    :local,
    "antlers.records",
    json.fill(`{"bests":[[0,{"bone":124,"rules":?}]]}`, forks_at(32)),
  )
  tab.store_file(
    "antlers.skies/{id}",
    (`{"name":"Ring","ration":200,"stars":[` + stars + "]}").bytes,
  )
  tab.store_file(
    "antlers.scores/[200,[[-8,10,2],[-5,13,1],[-2,11,2],[2,11,2],[5,13,1],[8,10,2]]]",
    json.fill(`{"rules":?,"mark":130}`, forks_at(32)).bytes,
  )
  tab.reload()
  expect title(tab) == "Ring" and listed_skies(tab) == ["Ring mark 130 held thriftily on 124"]
  tab.click("Crown held on 124")
  expect shown_rules(tab) == coral
  pick(tab, "My earlier rules 1")
  expect shown_rules(tab) == forks_at(32)
}

test "a record keeps its rules when others only tie with it" {
  set_time_limit(2m)
  place = each("autumn", "sky")
  tab = open_with_rules(forks_at(32))
  if place == "sky" { new_sky(tab) }
  for angle in ["32", "33"] {
    if place == "sky" { tab.click("Rules") }
    tab.type("Rule 3, move, amount", angle)
    settle(tab)
    expect caption(tab).starts_with("All 6 stars rest on 124 units of bone.")
  }

  pick(tab, "My best for this {place}")
  expect tab.value("Rule 3, move, amount") == "32"
}

test "a damaged draft gives a fresh start" {
  tab = open_with("antlers.draft", each("[", `{"year":7,"rules":"fly"}`))
  expect title(tab) == "Autumn 1: The Crown" and tally(tab) == ["108 of 200", "6 of 6"]
}

// The rules that the editor shows, as the Share link gives them.
fn shown_rules(tab: BrowserTab) -> Text {
  tab.click("Share")
  address = tab.value(css("input[readonly]"))
  tab.press("escape")
  (address.cut_text("&rules=").1 else "").replace("%20", " ").replace("%2C", ",")
}

fn saved_draft(tab: BrowserTab) -> Draft {
  json.decode<Draft>(tab.stored(:local, "antlers.draft") else "\{}")
}

// The claims on a Draft also trust each control to say whether it edits rules or swaps them. Here
// a player's own rules are one fork, and `undos` and `redos` say whether each step is a swap.
test "through any edits, picks, undos and redos, just my rules that were swapped out are set aside" {
  set_time_limit(4m)
  var rng = random.new(each(1, 2, 3))
  tab = open_with_rules("fork 10")
  tab.visit("/?autumn=1&rules=fork%205")
  var undos: List<Bool> = [true], redos = List<Bool>(), set_aside = List<Text>()
  var shown = shown_rules(tab), is_sliding = false
  for turn in 0..24 {
    before = copy shown
    choice = if turn == 0 { 0 } else { rng.below(7) }
    var is_swap = false
    if choice <= 1 and undos.pop() is some(was_swap) {
      tab.click("Undo")
      redos.push(was_swap)
      (is_swap, is_sliding) = (was_swap, false)
    } else if choice <= 3 and redos.pop() is some(was_swap) {
      tab.click("Redo")
      undos.push(was_swap)
      (is_swap, is_sliding) = (was_swap, false)
    } else if choice <= 4 and before.starts_with("fork") and before != "fork 5" {
      tab.type("Rule 1, move, amount", "{11 + turn}")
      if not is_sliding { undos.push(false) }
      (redos, is_sliding) = ([], true)
    } else {
      entry = rng.below(set_aside.size + 1)
      pick(tab, if entry == 0 { "Coral" } else { "My earlier rules {entry}" })
      (is_swap, is_sliding) = (shown_rules(tab) != before, false)
      if is_swap { (undos, redos) = (undos + [true], []) }
    }

    shown = shown_rules(tab)
    is_mine = before.starts_with("fork") and before != "fork 5"
    if is_swap and is_mine and not set_aside.has(before) { set_aside.push(before) }
    kept = saved_draft(tab)
    expect kept.set_aside == set_aside
    expect (kept.rules == shown) == (shown != "fork 5")
  }
}
