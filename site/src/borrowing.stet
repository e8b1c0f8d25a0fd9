// Which rules are borrowed, and so earn no record. They're the rules of the link that a page was
// opened from, unless they were already the player's own. It all lasts only as long as the tab.
import browser
import json { Json }
import router
import storage
import ./links
import ./model/notation
import ./model/rules { Rule }
import ./saved

// A page that has no link's rules goes on with those that its tab last borrowed.
live latest = storage.slot<Text?>("antlers.borrowed", none, area: :session, shows_notice: false)

// What was borrowed on each page of this tab's history.
data Decisions { by_page: Map<Text, Text?> = Map() }
Decisions is Json

// This keeps the key that earlier versions of the page used.
live decisions = storage.slot("antlers.loans", Decisions {}, area: :session, shows_notice: false)

// The borrowed rules, in the notation of ./model/notation.
pub live borrowed = @latest.value

pub fn is_borrowed(rules: [Rule]) -> Bool { @borrowed == notation.write(rules) }

// Back and Forward may return to a page without loading it again.
task follow_tab_history {
  var is_new = was_just_opened()
  loop {
    decide(is_new)
    is_new = false
    await Window.wait_for(["pageshow", "popstate"])
  }
}

// What's borrowed on a page is decided once, when it's opened, and holds whenever the tab returns.
// A page that's `is_new` may have taken over the key of one that it replaced.
fn decide(is_new: Bool) {
  page = page_key()
  if not is_new and @decisions.value.by_page.get(page) is some(decided) {
    return @latest.set(decided)
  }

  link_rules = if links.address is :sound(link) { link.rules() } else { none }
  if link_rules is some(theirs) {
    @latest.set(if saved.draft_rules() == theirs { none } else { notation.write(theirs) })
  }

  decision = copy @borrowed
  if link_rules is not none or decision is not none {
    @decisions.change(it => it.by_page[page] = copy decision)
  }
}

// Tells this page from the others in the tab's history, and outlasts a reload and
// `links.clear_address`. An older browser has only the address to go by.
fn page_key() -> Text {
  if not window.supports("navigation") { return router.url }
  window.navigation.current_entry?.key else router.url
}

// It's false after a reload, Back or Forward.
fn was_just_opened() -> Bool {
  timing = window.performance.get_entries_by_type("navigation").first()
  timing?.as<PerformanceNavigationTiming>()?.type == :navigate
}
