test "two tabs that take turns keep just the latest rules of each" {
  var draft = Draft()
  expect not draft.keep(0, Step { from: "fork 30", to: "fork 31" }, none)
  expect draft.keep(0, Step { from: "fork 30", to: "seek 1" }, none)
  expect draft.keep(0, Step { from: "fork 31", to: "fork 32" }, none)
  expect draft.keep(0, Step { from: "seek 1", to: "seek 2" }, none)
  expect draft.rules == "seek 2" and draft.set_aside == ["fork 32"]
}

test "undoing a link sets nothing aside" {
  var draft = Draft { rules: "rest" }
  expect not draft.keep(0, Step { from: "fork 30", to: "rest", is_swap: true }, "fork 30") and draft == Draft { rules: "rest" }
}
