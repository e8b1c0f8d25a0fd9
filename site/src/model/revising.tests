import ./notation
import ./samples { parsed }

fn revised(text: Str, revisions: [Revision]) -> Text {
  var rules = parsed(text)
  for revision in revisions { revise(edit rules, revision) }
  notation.write(rules)
}

test "a new rule goes above the rule that catches every tip" {
  expect revised("if beam then rest, fork 30", [:add_rule])
    == "if beam then rest, if below 6 then extend, fork 30"
  expect revised("", [:add_rule]) == "if below 6 then extend"
}

test "a rule takes two conditions and no more" {
  expect revised("rest", [:add_condition(0), :add_condition(0), :add_condition(0)])
    == "if below 6 and beam then rest"
}

test "a change is made to the rule and the condition that it names, and to no other" {
  text = "if left and beam then rest, if right and inner then extend"
  expect revised(text, [:set_condition(1, 0, Condition(:outer))])
    == "if left and beam then rest, if outer and inner then extend"
  expect revised(text, [:remove_condition(1, 0)])
    == "if left and beam then rest, if inner then extend"
  expect revised(text, [:set_action(1, Action(:thicken))])
    == "if left and beam then rest, if right and inner then thicken"
}

test "a change to something that has gone does nothing" {
  twice: List<Revision> = [:remove_condition(0, 1), :remove_condition(0, 1)]
  expect revised("if left and beam then rest", twice) == "if left then rest"
  expect revised("rest, extend", [:remove_rule(0), :set_action(0, Action(:fork))]) == "extend"
}

test "ids stay distinct, and the rules can always be saved" (steps: List<(u8, u8)>) {
  var rules = List<Rule>()
  for (kind, target) in steps {
    id = Int(target) % 8
    revise(edit rules, match kind % 5 {
      0 | 1 => :add_rule
      2 => :remove_rule(id)
      3 => :add_condition(id)
      else => :remove_condition(id, 0)
    })

    expect Set.of(rules.map(rule => rule.id)).size == rules.size
    expect notation.read(notation.write(rules)) is not none
  }
}
