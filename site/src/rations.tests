// What becomes of a record when its sky's ration is changed.
import test_tabs { BrowserTab, open_tab }
import ./helpers {
  can_challenge, caption, copy_address, crown_link, earlier_entries, fill, listed_skies, moves,
  open_held_crown, open_my_crown, open_with_rules, pick, settle, tally, twins_link,
}
import ./model/samples { fork_text, twin_text }

with test_tabs

fn set_ration(tab: BrowserTab, ration: Int) {
  tab.click("Stars")
  fill(tab, "Ration", "{ration}")
}

fn watch_fork(tab: BrowserTab, angle: Int) {
  tab.click("Rules")
  tab.type("Rule 3, move, amount", "{angle}")
  settle(tab)
}

test "my record comes along to a new ration, outlasts a reload, and is a challenge's mark" {
  set_time_limit(2m)
  tab = open_held_crown()
  set_ration(tab, 150)
  expect listed_skies(tab) == ["My sky held on 120"]
  tab.reload()
  expect listed_skies(tab) == ["My sky held on 120"] and tally(tab)[0] == "120 of 150"
  expect caption(tab).ends_with(" Your record is 120. Share it, and challenge a friend.")
  friend = open_tab(copy_address(tab, "A challenge"), browser: "friend")
  expect tally(friend)[0].ends_with(" of 150") and listed_skies(friend) == ["My sky mark 120"]
}

test "it comes up and down as far as its figure, and leaves the rules in my editor alone" {
  set_time_limit(2m)
  tab = open_held_crown()
  pick(tab, "Coral")
  entries = earlier_entries(tab)
  for ration in [400, 120] {
    set_ration(tab, ration)
    expect listed_skies(tab) == ["My sky held on 120"] and earlier_entries(tab) == entries
    tab.click("Rules")
    expect moves(tab) == ["rest", "thicken", "fork", "bend_up"]
  }

  pick(tab, "My best for this sky")
  expect moves(tab) == ["rest", "thicken", "fork", "seek"] and tally(tab)[0] == "120 of 120"
  expect tab.value("Rule 3, move, amount") == "31"
  set_ration(tab, 100)
  expect listed_skies(tab) == ["My sky"] and not can_challenge(tab)
  expect caption(tab)
    == "Drag the stars to hang them where you like. Hold the sky, and you can challenge a friend."
  set_ration(tab, 200)
  expect listed_skies(tab) == ["My sky held on 120"]
}

test "Undo brings a better record back with the ration" {
  set_time_limit(2m)
  tab = open_held_crown(angle: 32)
  set_ration(tab, 150)
  expect listed_skies(tab) == ["My sky held on 124"]
  watch_fork(tab, 31)
  for _ in 0..2 { tab.click("Undo") }
  expect tab.value("Rule 3, move, amount") == "32" and tally(tab)[0] == "124 of 200"
  expect listed_skies(tab) == ["My sky held on 120"]
}

test "Redo brings a record that was earned since the Undo" {
  set_time_limit(2m)
  tab = open_my_crown(rules: fork_text)
  set_ration(tab, 150)
  tab.click("Undo")
  settle(tab)
  tab.click("Redo")
  expect tally(tab)[0] == "120 of 150" and listed_skies(tab) == ["My sky held on 120"]
}

test "only the record of the ration that I leave comes along, and the lower stays" {
  set_time_limit(2m)
  tab = open_held_crown()
  for ration in [100, 130] { set_ration(tab, ration) }
  expect listed_skies(tab) == ["My sky"]
  watch_fork(tab, 32)
  expect listed_skies(tab) == ["My sky held on 124"]
  for ration in [200, 130] {
    set_ration(tab, ration)
    expect listed_skies(tab) == ["My sky held on 120"]
  }
}

test "a mark stays with its ration, and opening a link brings no record" {
  set_time_limit(2m)
  tab = open_with_rules(fork_text)
  tab.visit(crown_link("mark=120", 200))
  settle(tab)
  with_gold = "Ring mark 120 held thriftily on 120"
  expect listed_skies(tab) == [with_gold]
  set_ration(tab, 150)
  expect listed_skies(tab) == ["Ring held on 120"]
  tab.click("Undo")
  expect listed_skies(tab) == [with_gold]
  expect caption(tab)
    == "The mark to match is 120. Hold this sky on that much bone, or less, for a gold star."
  tab.visit(crown_link("mark=120", 160))
  expect listed_skies(tab) == [with_gold, "Ring mark 120"]
}

test "a refused ration leaves my record, and one that's gone with a star's weight stays gone" {
  set_time_limit(2m)
  tab = open_held_crown()
  set_ration(tab, 401)
  expect tab.value("Ration") == "200" and listed_skies(tab) == ["My sky held on 120"]
  fill(tab, "Cinder, weight", "1")
  expect listed_skies(tab) == ["My sky"]
  set_ration(tab, 150)
  expect listed_skies(tab) == ["My sky"]
}

test "borrowed rules that hold a sky have no record to bring" {
  set_time_limit(2m)
  tab = open_tab(twins_link("rules={twin_text.percent_encode()}"))
  settle(tab)
  expect caption(tab)
    == "Both stars rest on 36 units of bone. These rules are borrowed, so they set no record."
  set_ration(tab, 50)
  expect tally(tab)[0] == "36 of 50" and listed_skies(tab) == ["Twins"]
}

test "a record that I earned comes along, though its rules are now borrowed" {
  set_time_limit(2m)
  tab = open_held_crown()
  pick(tab, "Coral")
  tab.visit(crown_link("rules={fork_text.percent_encode()}", 200))
  settle(tab)
  expect caption(tab).ends_with("so they set no record.")
  set_ration(tab, 150)
  expect listed_skies(tab) == ["My sky held on 120"]
}

test "a record that ran out of bone makes no challenge on a higher ration, and waits at its own" {
  set_time_limit(2m)
  tab = open_my_crown(rules: fork_text)
  set_ration(tab, 119)
  settle(tab)
  set_ration(tab, 150)
  expect tally(tab)[0] == "120 of 150"
    and listed_skies(tab) == ["My sky"]
    and not can_challenge(tab)
  tab.click("Undo")
  expect listed_skies(tab) == ["My sky held on 119"]
}

test "a record from another tab comes along, but not by an Undo that's refused" {
  set_time_limit(2m)
  tab = open_my_crown()
  set_ration(tab, 150)
  other = open_with_rules(fork_text)
  settle(other)
  set_ration(other, 160)
  tab.click("Undo")
  expect tab.is_visible("Another tab has changed this sky, so it stays as it is.")
  set_ration(tab, 170)
  for target in ["Crown", "My skies", "New sky"] { other.click(target) }
  expect listed_skies(other) == ["My sky held on 120", "My sky"]
}
