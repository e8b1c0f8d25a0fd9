// Links that carry an autumn and a set of rules, such as "?autumn=2&rules=fork%2030", or a sky of
// the player's with rules or a mark, such as "?mark=120#sky=…". The sky goes after the "#", since
// with long names it could be more than a server would take.
import browser
import router
import ./model/autumns { autumns }
import ./model/notation
import ./model/rules { Rule }
import ./model/sharing { SkyLink }

pub data Shared { year: Int, rules: List<Rule> }

pub fn address_of(year: Int, rules: [Rule]) -> Text {
  "{page_address()}?autumn={year + 1}&{rules_part(rules)}"
}

pub fn address_of_sky(link: SkyLink) -> Text {
  offer = match link.offer {
    :antlers(rules) => rules_part(rules)
    :challenge(mark) => "mark={mark}"
  }

  "{page_address()}?{offer}#sky={sharing.write_sky(link.sky).percent_encode()}"
}

fn page_address() -> Text { "{window.location.origin}{window.location.pathname}" }
fn rules_part(rules: [Rule]) -> Text { "rules={notation.write(rules).percent_encode()}" }

pub fn is_in_address() -> Bool { router.query("rules") is not none or is_sky_in_address() }

pub fn is_sky_in_address() -> Bool {
  router.query("autumn") is none
    and (router.query("mark") is not none or router.fragment().starts_with("sky="))
}

// Returns none if any part of it is missing or damaged.
pub fn sky_from_address() -> SkyLink? {
  fragment = router.fragment()
  sharing.read(try fragment.strip_prefix("sky="), router.query("rules"), router.query("mark"))
}

// Returns none if the address has no rules, or if any part of it is damaged.
pub fn from_address() -> Shared? {
  number = try (try router.query("autumn")).to_int()
  if not (1 <= number <= autumns.size) { return none }
  Shared { year: number - 1, rules: try notation.read(try router.query("rules")) }
}

// Once the player has changed something, a reload should bring back their work and not the link's.
pub fn clear_address() {
  if is_in_address() { router.replace("/") }
}
