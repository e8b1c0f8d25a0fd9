test "two tabs that take turns keep just the latest rules of each" {
  var draft = Draft()
  expect not draft.keep(0, Step { from: "fork 30", to: "fork 31" }, none)
  expect draft.keep(0, Step { from: "fork 30", to: "seek 1" }, none)
  expect draft.keep(0, Step { from: "fork 31", to: "fork 32" }, none)
  expect draft.keep(0, Step { from: "seek 1", to: "seek 2" }, none)
  expect draft.rules == "seek 2" and draft.set_aside == ["fork 32"]
}

test "undoing a link sets nothing aside" {
  var draft = Draft { rules: "rest" }
  expect not draft.keep(0, Step { from: "fork 30", to: "rest", is_swap: true }, "fork 30")
    and draft == Draft { rules: "rest" }
}

test "no rules, a pattern or any autumn's answer are never set aside" {
  rules = ([List<Rule>()] + patterns.map(it => it.rules) + answers)[each(0..12)]
  from = notation.write(rules)
  var draft = Draft { rules: from }
  expect not draft.keep(0, Step { from, to: "rest", is_swap: true }, none)
  expect draft == Draft { rules: "rest" }
}

test "a swap in a tab that's out of date sets aside both its rules and the other tab's" {
  var draft = Draft { rules: "seek 1" }
  expect draft.keep(0, Step { from: "fork 30", to: "rest", is_swap: true }, none)
  expect draft == Draft { rules: "rest", set_aside: ["fork 30", "seek 1"] }
}

test "editing a link's rules leaves an entry that has the same ones" {
  var draft = Draft { rules: "seek 1", set_aside: ["fork 30"] }
  expect draft.keep(0, Step { from: "fork 30", to: "fork 31" }, "fork 30")
  expect draft == Draft { rules: "fork 31", set_aside: ["fork 30", "seek 1"] }
}
