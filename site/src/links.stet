// Links that carry an autumn and a set of rules, such as "?autumn=2&rules=fork%2030".
import browser
import router
import ./model/autumns { autumns }
import ./model/notation
import ./model/rules { Rule }

pub data Shared { year: Int, rules: List<Rule> }

pub fn address_of(year: Int, rules: [Rule]) -> Text {
  page = "{window.location.origin}{window.location.pathname}"
  "{page}?autumn={year + 1}&rules={notation.write(rules).percent_encode()}"
}

pub fn is_in_address() -> Bool { router.query("rules") is not none }

// Returns none if the address has no rules, or if any part of it is damaged.
pub fn from_address() -> Shared? {
  number = try (try router.query("autumn")).to_int()
  if not (1 <= number <= autumns.size) { return none }
  Shared { year: number - 1, rules: try notation.read(try router.query("rules")) }
}

// Once the player has changed something, a reload should bring back their work and not the link's.
pub fn clear_address() {
  if is_in_address() { router.replace("/") }
}
