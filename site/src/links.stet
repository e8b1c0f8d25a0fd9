// Links that carry an autumn and a set of rules, such as "?autumn=2&rules=fork%2030", or a sky of
// the player's with rules or a mark, such as "?mark=120#sky=…". The sky goes after the "#", since
// with long names it could be more than a server would take.
import browser
import router
import ./model/autumns { autumns }
import ./model/notation
import ./model/rules { Rule }
import ./model/sharing { SkyLink }

pub data Shared { year: Int, rules: List<Rule> }

pub fn address_of(year: Int, rules: [Rule]) -> Text {
  "{page_address()}?autumn={year + 1}&{rules_part(rules)}"
}

pub fn address_of_sky(link: SkyLink) -> Text {
  offer = match link.offer {
    :antlers(rules) => rules_part(rules)
    :challenge(mark) => "mark={mark}"
  }

  "{page_address()}?{offer}#sky={sharing.write_sky(link.sky).percent_encode()}"
}

fn page_address() -> Text { "{window.location.origin}{window.location.pathname}" }
fn rules_part(rules: [Rule]) -> Text { "rules={notation.write(rules).percent_encode()}" }

pub fn is_in_address() -> Bool { router.query("rules") is not none or is_sky_in_address() }

pub fn is_sky_in_address() -> Bool {
  router.query("autumn") is none
    and (router.query("mark") is not none or router.fragment().starts_with("sky="))
}

// Returns none if any part of it is missing or damaged.
pub fn sky_from_address() -> SkyLink? {
  fragment = router.fragment()
  sharing.read(try fragment.strip_prefix("sky="), router.query("rules"), router.query("mark"))
}

// Returns none if the address has no rules, or if any part of it is damaged.
pub fn from_address() -> Shared? {
  number = try (try router.query("autumn")).to_int()
  if not (1 <= number <= autumns.size) { return none }
  Shared { year: number - 1, rules: try notation.read(try router.query("rules")) }
}

// The rules of either kind of link, unless it's damaged.
pub fn rules_in_address() -> List<Rule>? {
  if not is_sky_in_address() { return from_address()?.rules }
  if (try sky_from_address()).offer is :antlers(rules) { rules } else { none }
}

// Tells this page from the others in the tab's history, and outlasts a reload and `clear_address`.
// An older browser has only the address to go by.
pub fn page_key() -> Text {
  if not window.supports("navigation") { return router.url }
  window.navigation.current_entry?.key else router.url
}

// It's false after a reload, Back or Forward.
pub fn was_just_opened() -> Bool {
  timing = window.performance.get_entries_by_type("navigation").first()
  timing?.as<PerformanceNavigationTiming>()?.type == :navigate
}

// Once the player has changed something, a reload should bring back their work and not the link's.
pub fn clear_address() {
  if is_in_address() { router.replace("/") }
}
