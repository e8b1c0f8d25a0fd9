import ./antlers { bracket }

pub fn star_at(x: Int, y: Int, weight: u8 = 1) -> Star {
  Star { name: "Star", place: Point { x, y }, weight }
}

// The bracket's tips are branch 1, which ends at (40, 200), and branch 3, at (240, 100).
fn perch_on_bracket(x: Int, y: Int) -> Int? { star_at(x, y).perch(bracket(), bracket().tips()) }

test "a star takes the nearer of two tips within reach" {
  expect perch_on_bracket(150, 210) == 1
  expect perch_on_bracket(200, 210) == 3
}

test "a star rests on a tip, even when a joint is nearer" { expect perch_on_bracket(140, 110) == 3 }

test "a star never rises to a tip above it" {
  expect perch_on_bracket(70, 200) == 1
  expect perch_on_bracket(70, 199) == 3
  expect perch_on_bracket(240, 99) is none
}

test "a star reaches exactly two hands" {
  expect perch_on_bracket(40, 400) == 1
  expect perch_on_bracket(40, 401) is none
  expect perch_on_bracket(360, 260) == 3
  expect perch_on_bracket(361, 260) is none
}

test "the older tip wins a tie" {
  expect perch_on_bracket(170, 210) == 1
  expect perch_on_bracket(171, 210) == 3
}
