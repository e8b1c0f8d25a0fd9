// What the player was last working on. All their tabs share one draft, but each may be showing
// other rules, such as a link's. Rules are in the notation of ./notation.
import json { Json }
import ./notation
import ./patterns { answers, patterns }
import ./rules { Rule }

pub type Draft {
  pub readonly year: Int = 0,
  pub readonly rules: Text? = none,
  // Rules that were replaced whole, oldest first.
  pub readonly set_aside: List<Text> = [],
}

pub Draft is Json

pub fn Draft.new() -> Draft { Draft {} }

spec fn holds(draft: Draft, rules: Text) -> Bool {
  draft.rules == rules or draft.set_aside.has(rules)
}

// There's no need to set aside what anyone can have for the asking.
const ready_made: List<Text> =
  ([List<Rule>()] + patterns.map(it => it.rules) + answers).map(rules => notation.write(rules))

// A tab went from showing the rules `from` to showing `to`. A swap replaces them whole, and any
// other step is an edit.
pub data Step { from: Text, to: Text, is_swap: Bool = false }

// Saves a step in a tab that may have `borrowed` rules from a link. Returns whether that set any
// rules aside.
pub fn Draft.keep(edit self, year: Int, step: Step, borrowed: Text?) -> Bool {
  spec is_change = step.from != step.to
  spec edited = if is_change and not step.is_swap { step.from } else { none }
  spec replaced = if is_change and step.is_swap and borrowed != step.from {
    step.from
  } else {
    none
  }

  claim @year == year
  claim if not is_change or step.is_swap and borrowed == step.to {
    @rules == old @rules
  } else {
    @rules == step.to
  }

  // The only rules that can be lost are those that the player has just edited.
  claim every rules: Text {
    if holds(old self, rules) and edited != rules { holds(self, rules) or ready_made.has(rules) }
  }

  // Their rules are set aside when they're replaced whole, and an entry stays until it's edited.
  claim if replaced is some(rules) { @set_aside.has(rules) or ready_made.has(rules) }
  claim every rules in old @set_aside {
    @set_aside.has(rules) or edited == rules and borrowed != rules
  }

  // Nothing else is set aside but saved rules that had to make way, and nothing twice.
  claim every rules in @set_aside {
    (old @set_aside).has(rules)
      or (replaced == rules or old @rules == rules and @rules != rules and edited != rules)
        and not ready_made.has(rules)
        and @set_aside.count(it => it == rules) == 1
  }

  claim result == any rules in @set_aside { not (old @set_aside).has(rules) }
  claim result or @set_aside == old @set_aside

  @year = year
  if step.from == step.to { return false }
  is_from_set_aside = step.is_swap and borrowed != step.from and @put_aside(step.from)

  // Going back to a link's rules doesn't make them the player's.
  if step.is_swap and borrowed == step.to { return is_from_set_aside }
  displaced = replace(edit @rules, step.to) else return is_from_set_aside
  if displaced == step.to or not step.is_swap and displaced == step.from {
    return is_from_set_aside
  }

  if not @put_aside(displaced) { return is_from_set_aside }

  // Two tabs that take turns only trade places here, and don't fill the list.
  if not step.is_swap and borrowed != step.from { @set_aside.retain(rules => rules != step.from) }
  true
}

// Removes the entry for these rules, and nothing else.
pub fn Draft.remove_entry(edit self, rules: Text) {
  claim @year == old @year and @rules == old @rules
  claim every other: Text {
    @set_aside.has(other) == ((old @set_aside).has(other) and other != rules)
  }

  @set_aside.retain(other => other != rules)
}

fn Draft.put_aside(edit self, rules: Text) -> Bool {
  if ready_made.has(rules) or @set_aside.has(rules) { return false }
  @set_aside.push(rules)
  true
}
