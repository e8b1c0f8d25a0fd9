// Generated rules are built from these, since random numbers are seldom on their scales.
pub data RuleSketch { tests: List<(Test, u8)>, move: Move, amount: u8 }

fn on_scale(scale: Scale, amount: u8) -> Int {
  scale.low + Int(amount) % (scale.high - scale.low + 1)
}

pub fn rules_from(sketches: [RuleSketch]) -> List<Rule> {
  List.filled_by(min(sketches.size, max_rules), id => {
    sketch = sketches[id]
    conditions = sketch.tests[..sketch.tests.size % (max_conditions + 1)].map(
      ((test, amount)) => Condition { test, amount: on_scale(test.scale, amount) }
    )
    action = Action { move: sketch.move, amount: on_scale(sketch.move.scale, sketch.amount) }
    Rule { id, conditions, action }
  })
}

test "a rule is written as a short sentence" {
  conditions: List<Condition> = [Condition(:thinner), Condition(:beam)]
  rules = [
    Rule { id: 0, conditions, action: Action(:thicken) },
    Rule { id: 1, conditions: [], action: Action(:fork) },
  ]
  expect write(rules) == "if thinner 3 and beam then thicken, fork 30"
}

test "any rules read back as they were written" (sketches: List<RuleSketch>) {
  rules = rules_from(sketches)
  expect read(write(rules)) == rules
}

test "nonsense is refused" {
  text = each(
    "fly",
    "fork",
    "fork 91",
    "fork x",
    "extend 3",
    "extend,",
    "if beam",
    "if then rest",
    "if thinner 9 then thicken",
    "if beam and left and perch then rest",
    "rest, rest, rest, rest, rest, rest, rest, rest",
  )
  expect read(text) is none
}

test "no text makes the reader panic" (text: Text) { _ = read(text) }
