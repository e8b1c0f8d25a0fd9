import test_tabs { BrowserTab, css, open_tab }
import ./helpers { caption, pick, settle, tally, title }

with test_tabs

// These hold the Crown on 120, which is thrifty.
const friends_rules = "if perch then rest, if beam and thinner 4 then thicken, "
  + "if longer 5 and fewer 2 then fork 31, seek 10"

fn link_to(autumn: Int, rules: Str) -> Text { "/?autumn={autumn}&rules={rules.percent_encode()}" }

fn awards(tab: BrowserTab) -> List<Text> { tab.texts(css(".award")) }

test "a friend's link leaves my record alone, until I change its rules" {
  set_time_limit(2m)
  tab = open_tab("/")
  pick(tab, "Show me an answer")
  settle(tab)
  expect awards(tab) == ["held on 194"]

  tab.visit(link_to(2, friends_rules))
  tab.click("Crown held on 194")
  settle(tab)
  expect awards(tab) == ["held on 194"]
  expect title(tab) == "The Crown is held"
  expect caption(tab)
    == "All 6 stars rest on 120 units of bone. These rules are borrowed, so they set no record."
  pick(tab, "My best for this autumn")
  expect tally(tab)[0] == "194 of 200"
  tab.click("Undo")

  tab.type("Rule 3, move, amount", "32")
  settle(tab)
  expect caption(tab)
    == "All 6 stars rest on 124 units of bone. A thrifty stag could do it with 120."
  expect awards(tab) == ["held on 124"]

  tab.type("Rule 3, move, amount", "31")
  settle(tab)
  expect caption(tab).starts_with("All 6 stars rest on 120 units of bone. These rules are borrowed")
  expect awards(tab) == ["held on 124"]
}
