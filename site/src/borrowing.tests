import json
import random
import test_tabs { BrowserTab, css, open_blank_tab, open_tab }
import ./helpers {
  awards, can_challenge, caption, crown_link, earlier_entries, link_to, listed_skies,
  open_with_rules, pick, save_rules, settle, tally, title,
}
import ./model/samples { fork_text, forks_at }

with test_tabs

test "a friend's link leaves my record alone, until I change its rules" {
  set_time_limit(2m)
  tab = open_tab("/")
  pick(tab, "Show me an answer")
  settle(tab)
  expect awards(tab) == ["held on 194"] and earlier_entries(tab).is_empty()

  tab.visit(link_to(2, fork_text))
  tab.click("Crown held on 194")
  settle(tab)
  expect awards(tab) == ["held on 194"]
  expect title(tab) == "The Crown is held"
  expect caption(tab)
    == "All 6 stars rest on 120 units of bone. These rules are borrowed, so they set no record."
  pick(tab, "My best for this autumn")
  expect tally(tab)[0] == "194 of 200"
  tab.click("Undo")

  tab.type("Rule 3, move, amount", "32")
  settle(tab)
  expect caption(tab)
    == "All 6 stars rest on 124 units of bone. A thrifty stag could do it with 120."
  expect awards(tab) == ["held on 124"]

  tab.type("Rule 3, move, amount", "31")
  settle(tab)
  expect caption(tab).starts_with("All 6 stars rest on 120 units of bone. These rules are borrowed")
  expect awards(tab) == ["held on 124"]
}

test "my own link earns my star" {
  set_time_limit(2m)
  tab = open_tab("/")
  pick(tab, "Oak")
  tab.type("Rule 3, condition 1, amount", "5")
  tab.type("Rule 3, condition 2, amount", "2")
  tab.type("Rule 3, move, amount", "31")
  tab.click("Share")
  address = tab.value(css("input[readonly]"))
  expect address.ends_with(link_to(1, fork_text))
  tab.visit(link_to(1, fork_text))
  settle(tab)
  expect awards(tab) == ["held thriftily on 120"]
  expect caption(tab).ends_with("earns a gold star.")
}

test "a link's rules stay borrowed, however the tab comes back to them" {
  set_time_limit(2m)
  tab = open_tab(link_to(1, fork_text))
  way = each("reload", "undo and redo", "edit, undo and reload", "write them again")
  match way {
    "reload" => tab.reload()
    "undo and redo" => for step in ["Undo", "Redo"] { tab.click(step) }
    "edit, undo and reload" => {
      for step in ["Delete rule 1", "Undo"] { tab.click(step) }
      tab.reload()
    }
    else => {
      // The new rule has another id than the link's had.
      for step in ["Delete rule 1", "Add a rule"] { tab.click(step) }
      tab.type("Rule 3, condition 1", "perch")
      tab.type("Rule 3, move", "rest")
      tab.focus("Move rest")
      for key in ["space", "up", "up", "space"] { tab.press(key) }
    }
  }

  settle(tab)
  expect caption(tab).starts_with("All 6 stars rest on 120 units of bone. These rules are borrowed")
  expect awards(tab).is_empty()
}

test "a link's rules are borrowed even when nothing can be saved" {
  tab = open_blank_tab()
  tab.set_storage_full(true)
  tab.visit(link_to(1, fork_text))
  settle(tab)
  expect caption(tab).ends_with("so they set no record.") and awards(tab).is_empty()
}

// A tab that's reloaded may find what an earlier version of the page left there.
test "what's borrowed is kept in the tab under the same keys, and in the same form, as ever" {
  tab = open_tab(link_to(1, fork_text))
  expect tab.stored(:session, "antlers.borrowed") == json.quote(fork_text)
  pages = tab.stored(:session, "antlers.loans") else ""
  expect pages.starts_with(`{"by_page":{"`) and pages.ends_with(":{json.quote(fork_text)}\}\}")
}

test "rules that are borrowed in one tab can be my own in another" {
  set_time_limit(2m)
  mine = open_tab(link_to(1, forks_at(32)))
  watching = open_tab(link_to(1, fork_text))
  settle(watching)
  expect awards(watching).is_empty()
  mine.type("Rule 3, move, amount", "31")
  settle(mine)
  expect awards(mine) == ["held thriftily on 120"]

  // They're my saved rules now, so the link is my own if I open it again.
  watching.visit(link_to(1, fork_text))
  settle(watching)
  expect caption(watching).ends_with("earns a gold star.")
}

const borrowed_ending =
  "All 6 stars rest on 120 units of bone. These rules are borrowed, so they set no record."

// This saves the rules on show, and takes their link out of the address.
fn edit_and_undo(tab: BrowserTab) {
  for step in ["Delete rule 1", "Undo"] { tab.click(step) }
}

// These load the page again at Back. test/cached_back.py has it come from the browser's cache.
test "after Back, a friend's rules are still borrowed, and my record stays" {
  set_time_limit(2m)
  tab = open_with_rules(forks_at(32))
  settle(tab)
  tab.visit(link_to(1, fork_text))
  if each(false, true) { edit_and_undo(tab) }
  tab.visit(link_to(2, "extend"))
  tab.back()
  settle(tab)
  expect caption(tab) == borrowed_ending
  tab.reload()
  expect awards(tab) == ["held on 124"]
  pick(tab, "My best for this autumn")
  expect tab.value("Rule 3, move, amount") == "32"
}

test "after Back, the rules of a link to a sky are still borrowed" {
  set_time_limit(2m)
  tab = open_tab(crown_link("rules={fork_text.percent_encode()}", 200))
  tab.visit(crown_link("rules=extend", 190).replace("Ring", "Hoop"))
  tab.back()
  settle(tab)
  expect title(tab) == "Held: Ring" and caption(tab) == borrowed_ending
  expect listed_skies(tab) == ["Ring", "Hoop"] and not can_challenge(tab)
}

// A page of the tab's history, with the fork that it opened on, and whether that was borrowed.
data Visited { angle: Text, is_borrowed: Bool, has_rules: Bool }

// Rules that are called borrowed leave every record alone.
fn watch(tab: BrowserTab) -> Bool {
  before = awards(tab) + listed_skies(tab)
  settle(tab)
  is_borrowed = caption(tab).contains("borrowed")
  expect not is_borrowed or awards(tab) + listed_skies(tab) == before
  tab.click("Lift the sky")
  is_borrowed
}

test "however I wander through a tab's history, rules that were borrowed on a page still are" {
  set_time_limit(4m)
  var rng = random.new(each(1..=4))
  tab = open_with_rules(forks_at(32))
  fork = "Rule 3, move, amount"
  var pages = [Visited { angle: "32", is_borrowed: false, has_rules: false }].list(), at = 0
  for turn in 0..16 {
    angle = 31 + rng.below(2)
    choice = if turn < 2 { 0 } else { rng.below(7) }
    if choice <= 1 {
      // No two have the same address, since that would add no page.
      has_rules = rng.below(4) > 0
      offer = if has_rules { "rules={forks_at(angle).percent_encode()}" } else { "mark=120" }
      is_saved = (tab.stored(:local, "antlers.draft") else "").contains(forks_at(angle))
      if has_rules and rng.below(3) == 0 {
        tab.visit("/?autumn=1&{offer}&turn={turn}")
      } else {
        tab.visit(crown_link(offer, 200 + turn))
      }

      opened = Visited { angle: tab.value(fork), is_borrowed: watch(tab), has_rules }
      expect not has_rules or opened.is_borrowed == not is_saved
      (pages, at) = (pages[..at + 1] + [opened], at + 1)
      if rng.below(2) == 0 { edit_and_undo(tab) }
      continue
    }

    // Another tab may have saved either fork meanwhile.
    if rng.below(2) == 0 { save_rules(tab, forks_at(angle)) }

    if choice <= 4 and at > 0 {
      tab.back()
      at -= 1
    } else if choice <= 5 and at + 1 < pages.size {
      tab.forward()
      at += 1
    } else {
      tab.reload()
    }

    // And those of my own link are still mine.
    page = pages[at]
    if tab.value(fork) == page.angle and (page.is_borrowed or page.has_rules) {
      expect watch(tab) == page.is_borrowed
    }
  }
}

test "a link's rules are borrowed though it only mends the end of a damaged one" {
  set_time_limit(2m)
  link = crown_link("rules={fork_text.percent_encode()}", 200)
  tab = open_tab(link_to(2, "extend"))
  tab.visit(link.replace("Ember", "Rowan"))
  expect tab.is_visible("That link is damaged, so here are your own rules.")
  tab.visit(link)
  settle(tab)
  expect caption(tab) == borrowed_ending
}
