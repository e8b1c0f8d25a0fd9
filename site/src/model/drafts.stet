// What the player was last working on. All their tabs share one draft, but each may be showing
// other rules, such as a link's. Rules are in the notation of ./notation.
import json { Json }

pub type Draft {
  pub readonly year: Int = 0,
  pub readonly rules: Text? = none,
  // Rules that made way for a link's or another tab's, oldest first.
  pub readonly set_aside: List<Text> = [],
}

pub Draft is Json

pub fn Draft.new() -> Draft { Draft {} }

spec fn holds(draft: Draft, rules: Text) -> Bool {
  draft.rules == rules or draft.set_aside.has(rules)
}

// Saves a step in which a tab went from showing the rules `from` to showing `to`. Returns whether
// that set other rules aside.
pub fn Draft.keep(edit self, year: Int, from: Text, to: Text) -> Bool {
  claim @year == year
  claim if from == to { @rules == old @rules } else { @rules == to }

  // The only rules that can be lost are those that the player has just changed.
  claim every rules: Text {
    if holds(old self, rules) and rules != from { holds(self, rules) }
  }

  // Going on with the saved rules sets nothing aside.
  claim if old @rules == from { not result }
  claim result or @set_aside == old @set_aside

  @year = year
  if from == to { return false }
  displaced = replace(edit @rules, to) else return false
  if displaced == from or displaced == to { return false }

  // Two tabs that take turns only swap places here, and don't fill the list.
  @set_aside.retain(rules => rules != from and rules != displaced)
  @set_aside.push(displaced)
  true
}
