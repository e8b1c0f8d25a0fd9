test "two tabs that take turns keep just the latest rules of each" {
  var draft = Draft()
  expect not draft.keep(0, "fork 30", "fork 31")
  expect draft.keep(0, "fork 30", "seek 1")
  expect draft.keep(0, "fork 31", "fork 32")
  expect draft.keep(0, "seek 1", "seek 2")
  expect draft.rules == "seek 2" and draft.set_aside == ["fork 32"]
}

test "undoing a link sets nothing aside" {
  var draft = Draft { rules: "rest" }
  expect not draft.keep(0, "fork 30", "rest") and draft == Draft { rules: "rest" }
}
