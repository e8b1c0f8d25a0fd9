// Ways to read the page back, which the page tests share.
import test_tabs { BrowserTab, css }

// The bone that's used and the stars within reach, as in ["12 of 200", "0 of 6"].
pub fn tally(tab: BrowserTab) -> List<Text> { tab.texts(css(".tally dd:not(.gauge)")) }

// The move of each rule, from the top.
pub fn moves(tab: BrowserTab) -> List<Text> {
  List.filled_by(tab.count(css(".rule")), index => tab.value("Rule {index + 1}, move"))
}

pub fn delete_rules(tab: BrowserTab) {
  for _ in 0..tab.count(css(".rule")) { tab.click("Delete rule 1") }
}
