// The claims and the other tests go by these names, but the player only sees the labels.
test "each move is offered under its own words" {
  expect Move.all.map(move => "{move.name}: {move.label}") == [
    "extend: extend",
    "fork: fork in two",
    "tine_in: fork off an inner tine",
    "tine_out: fork off an outer tine",
    "bend_in: bend inward",
    "bend_out: bend outward",
    "bend_up: bend upward",
    "seek: bend to a loose star",
    "thicken: thicken",
    "rest: rest",
  ]
}

// Those that take a number are tried by their labels in orders.tests.
test "so is each test that takes no number" {
  plain = Test.all.filter(test => not test.scale.is_adjustable())
  expect plain.map(test => "{test.name}: {test.label}") == [
    "perch: a star would rest on it",
    "beam: it’s on the main beam",
    "inner: it’s an inner tine",
    "outer: it’s an outer tine",
    "left: it’s on the left antler",
    "right: it’s on the right antler",
  ]
}
