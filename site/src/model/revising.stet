// The changes that the player can make to a list of rules.
import ./rules { Action, Condition, Rule, max_conditions, max_rules }

// A rule is named by its id, and a condition by its position in that rule.
pub type Revision =
  | add_rule
  | remove_rule(id: Int)
  | add_condition(id: Int)
  | remove_condition(id: Int, position: Int)
  | set_condition(id: Int, position: Int, condition: Condition)
  | set_action(id: Int, action: Action)

// A change to something that has gone, or past a limit, does nothing.
pub fn revise(edit rules: List<Rule>, revision: Revision) {
  claim rules.size <= max(max_rules, old rules.size)

  match revision {
    :add_rule => add_rule(edit rules)
    :remove_rule(id) => rules.retain(rule => rule.id != id)
    :add_condition(id) => change_conditions(edit rules, id, conditions => {
      conditions.push(
        Condition(if conditions.any(it => it.test == :below) { :beam } else { :below })
      )
    })
    :remove_condition(id, position) => change_conditions(edit rules, id, conditions => {
      if 0 <= position < conditions.size { _ = conditions.remove(position) }
    })
    :set_condition(id, position, condition) => change_conditions(edit rules, id, conditions => {
      if 0 <= position < conditions.size { conditions[position] = condition }
    })
    :set_action(id, action) => {
      if edit rules.first_where(rule => rule.id == id) is some(rule) { rule.action = action }
    }
  }
}

// The new rule goes above any that has no conditions, since no tip would get past that one.
fn add_rule(edit rules: List<Rule>) {
  if rules.size >= max_rules { return }
  id = (rules.map(rule => rule.id).max() else -1) + 1
  position = rules.find_where(rule => rule.conditions.is_empty()) else rules.size
  rules.insert(position, Rule { id, conditions: [Condition(:below)], action: Action(:extend) })
}

fn change_conditions(edit rules: List<Rule>, id: Int, change: fn(edit List<Condition>)) {
  position = rules.find_where(rule => rule.id == id) else return
  var conditions = rules[position].conditions
  change(edit conditions)
  if conditions.size <= max_conditions { rules[position].conditions = conditions }
}
