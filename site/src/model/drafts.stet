// What the player was last working on. All their tabs share one draft, but each may be showing
// other rules, such as a link's. Rules are in the notation of ./notation.
import json { Json }

pub type Draft { pub readonly year: Int = 0, pub readonly rules: Text? = none }
pub Draft is Json

pub fn Draft.new() -> Draft { Draft {} }

spec fn holds(draft: Draft, rules: Text) -> Bool { draft.rules == rules }

// Saves a step in which a tab went from showing the rules `from` to showing `to`.
pub fn Draft.keep(edit self, year: Int, from: Text, to: Text) {
  claim @year == year
  claim if from == to { @rules == old @rules } else { @rules == to }

  // The only rules that can be lost are those that the player has just changed.
  claim every rules: Text {
    if holds(old self, rules) and rules != from { holds(self, rules) }
  }

  @year = year
  @rules = to
}
