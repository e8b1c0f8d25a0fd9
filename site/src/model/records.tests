import ./patterns { answers, first_rules }
import ./samples { parsed, thrifty_text }

fn bones(records: Records) -> List<(Int, Int?)> {
  records.bests.map((year, _) => (year, records.best(year)?.bone))
}

test "rules are only noted for an autumn that they hold" {
  var records = Records()
  records.note(0, first_rules, none)
  records.note(6, answers[0], none)
  expect records.bests.is_empty()
  records.note(0, answers[0], none)
  expect bones(records) == [(0, 194)]
}

test "less bone replaces a record, and more doesn't" {
  var records = Records()
  records.note(0, answers[0], none)
  records.note(0, parsed(thrifty_text), none)
  records.note(0, answers[0], none)
  expect bones(records) == [(0, 86)] and records.bests.get(0)?.rules == thrifty_text
}

test "a saved record counts for the bone that its rules really use" {
  saved =
    json.fill(`{"bests":[[0,{"bone":?,"rules":?}]]}`, each(2, 200), notation.write(answers[0]))
  var records = Records.read(saved) else panic("it wasn't read")
  expect records.best(0) == Earned { bone: 194, rules: answers[0] }
  records.note(0, parsed(thrifty_text), none)
  expect bones(records) == [(0, 86)]
}

test "a record that's been saved and read back still holds its sky, on its own bone" {
  year = each(0..autumns.size)
  var records = Records()
  records.note(year, answers[year].map(rule => Rule { ..rule, id: 9 - rule.id }), none)
  best = Records.read(records.write())?.best(year) else panic("it wasn't noted")
  trial = Trial(autumns[year].puzzle(), best.rules)
  expect trial.is_held() and trial.bone_used() == best.bone
  expect best.bone == Trial(autumns[year].puzzle(), answers[year]).bone_used()
}

test "setting a record saves each one with the bone that it uses, or 0 if it doesn't count" {
  saved =
    json.fill(`{"bests":[[0,{"bone":2,"rules":?}],[4,{"rules":"wobble"}],[5,{}]]}`, thrifty_text)
  var records = Records.read(saved) else panic("it wasn't read")
  records.note(1, answers[1], none)
  expect records.write() == json.fill(
    `{"bests":[[0,{"bone":86,"rules":?}],[4,{"bone":0,"rules":"wobble"}],[1,{"bone":154,"rules":?}]]}`,
    thrifty_text,
    notation.write(answers[1]),
  )
}

test "text that isn't a list of records is unreadable, so that the page keeps a copy" {
  expect Records.read(each("", "[", "[]", `{"bests":7}`)) is none
}
