// Rules as one line of text, for saving and for links: "if thinner 3 and beam then thicken,
// extend".
import ./rules { Action, Condition, Move, Rule, Scale, Test, max_conditions, max_rules }

pub fn write(rules: [Rule]) -> Text { rules.map(write_rule).join(", ") }

fn write_rule(rule: Rule) -> Text {
  action = write_phrase(rule.action.move.name, rule.action.move.scale, rule.action.amount)
  if rule.conditions.is_empty() { return action }
  conditions = rule.conditions.map(it => write_phrase(it.test.name, it.test.scale, it.amount))
  "if {conditions.join(" and ")} then {action}"
}

fn write_phrase(name: Str, scale: Scale, amount: Int) -> Text {
  if scale.is_adjustable() { "{name} {amount}" } else { name }
}

// Returns none unless the whole text makes sense. The rules get the ids 0, 1, 2 and so on.
pub fn read(text: Str) -> List<Rule>? {
  var rules = List<Rule>()
  if text.is_blank() { return rules }
  for part in text.split(',') {
    if rules.size == max_rules { return none }
    rules.push(try read_rule(part.trim(), rules.size))
  }

  rules
}

fn read_rule(text: Str, id: Int) -> Rule? {
  sentence = text.strip_prefix("if ")
    else return Rule { id, conditions: [], action: try read_action(text) }
  (clauses, action) = sentence.cut_text(" then ")
  var conditions = List<Condition>()
  for clause in clauses.split_text(" and ") { conditions.push(try read_condition(clause)) }
  if conditions.size > max_conditions { return none }
  Rule { id, conditions, action: try read_action(try action) }
}

fn read_condition(text: Str) -> Condition? {
  (name, number) = text.cut(' ')
  test = try Test.from_name(name)
  Condition { test, amount: try read_amount(number, test.scale) }
}

fn read_action(text: Str) -> Action? {
  (name, number) = text.cut(' ')
  move = try Move.from_name(name)
  Action { move, amount: try read_amount(number, move.scale) }
}

fn read_amount(number: Str?, scale: Scale) -> Int? {
  amount = try (number else "0").to_int()
  if scale.has(amount) { amount } else { none }
}
