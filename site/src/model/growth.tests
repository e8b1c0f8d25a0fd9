import ./notation { RuleSketch, rules_from }
import ./samples { parsed }
import ./stars { star_at }

fn grown(text: Str, ration: Size, stars: [Star] = []) -> Growth {
  grow(parsed(text), stars, ration)
}

// The heading and girth of each branch of the right antler, oldest first.
fn right_side(growth: Growth) -> List<(Int, Int)> {
  growth.antlers.branches
    .filter(branch => branch.shoot.side == :right)
    .map(branch => (branch.shoot.heading, Int(branch.shoot.girth)))
}

test "each move grows what it says" {
  (move, expected) = each(
    ("extend", [(50, 4)].list()),
    ("bend_in 20", [(30, 4)].list()),
    ("bend_out 20", [(70, 4)].list()),
    ("bend_up 60", [(0, 4)].list()),
    ("fork 20", [(30, 3), (70, 3)].list()),
    ("tine_in 20", [(50, 4), (30, 2)].list()),
    ("tine_out 20", [(50, 4), (70, 2)].list()),
  )
  growth = grown("if thinner 4 then thicken, {move}", if expected.size == 1 { 16 } else { 20 })
  expect right_side(growth) == [(50, 4)].list() + expected
}

test "a tine has half the girth, rounded up, and each arm of a fork is one thinner" {
  (girth, tine, arm) =
    each((2, 1, 1), (3, 2, 2), (4, 2, 3), (5, 3, 4), (6, 3, 5), (7, 4, 6), (8, 4, 7))
  (move, expected) =
    each(("tine_in", [girth, tine]), ("tine_out", [girth, tine]), ("fork", [arm, arm]))
  growth = grown("if beam and thinner {girth} then thicken, {move} 20", 50)
  expect right_side(growth)[1..3].map(it => it.1) == expected.list()
}

test "each test stops a straight antler where it should" {
  // The right antler's branches end at (117, 64), (194, 128), (271, 192), (348, 256) and so on.
  (text, hands) = each(
    ("if longer 3 then rest, extend", 3),
    ("if above 3 then rest, extend", 5),
    ("if below 4 then extend", 7),
    ("if wider 2 then rest, extend", 3),
    ("if leaning 70 then rest, bend_out 10", 3),
    ("if left then rest, if below 1 then extend", 2),
    ("if right then rest, if below 1 then extend", 1),
    ("if perch then rest, if below 9 then extend", 5),
    ("if loose 4 then rest, extend", 3),
  )
  expect right_side(grown(text, 100, stars: [star_at(500, 500)])).size == hands
}

test "with no stars and no test of sides, the antlers are mirror images" (
  sketches: List<RuleSketch>,
) {
  rules =
    rules_from(sketches).filter(rule => rule.conditions.all(it => it.test is not :left | :right))
  expect_mirrored(grow(rules, [], 120))
}

test "spread and lean are measured alike on both sides" {
  expect_mirrored(
    grown(each("if wider 2 then rest, extend", "if leaning 70 then rest, bend_out 10"), 50)
  )
}

// The last round is left out, since the bone may have run out partway through it.
fn expect_mirrored(growth: Growth) {
  ends = growth.outlays
    .filter(outlay => outlay.round < growth.round_count() - 1)
    .map(outlay => growth.antlers.branches[outlay.branch].end)
  expect ends.map(end => (end.x, end.y)).sorted() == ends.map(end => (-end.x, end.y)).sorted()
}

test "tests of forks tell a beam from its tines" {
  expect right_side(grown("if fewer 2 then fork 10", 100)).size == 7
  expect right_side(grown("if forked 1 then rest, fork 10", 100)).size == 3
  headings = right_side(
    grown(
      "if beam then fork 20, if longer 2 then rest, if inner then bend_in 1, if outer then bend_out 2",
      100,
    )
  ).map(it => it.0)
  expect headings == [50, 30, 70, 29, 72]
}

test "length starts again on both sides of a fork, but only the tine counts it" {
  tips = grown("if longer 2 then tine_in 40, extend", 8).antlers.branches[4..]
  expect tips.map(it => (it.shoot.length, it.shoot.forks)) == [(1, 0), (1, 1), (1, 0), (1, 1)]
}

test "tips seek the nearest loose star, and stop once there's none" {
  growth = grown("if perch then rest, seek 60", 100, stars: [star_at(217, 464), star_at(717, 64)])
  expect right_side(growth)[1] == (14, 1)
  expect growth.antlers.bone_left > 0
}

test "a tip that can't thicken any more follows the next rule" {
  expect right_side(grown("thicken, extend", 32)) == [(50, 8), (50, 8)]
}

test "growth stops at the last unit of bone, even halfway through a fork" {
  growth = grown("fork 20", 5)
  expect growth.antlers.branches.size == 5 and growth.antlers.bone_left == 0
  expect growth.bone_spent_by(0) == 3 and growth.round_count() == 2
}

test "with no rules there are only buds" { expect grown("", 50).antlers.bone_used() == 2 }

test "any rules grow, and the accounts agree with every branch" (
  sketches: List<RuleSketch>,
  ration: u8,
) {
  growth = grow(rules_from(sketches), [star_at(-300, 600), star_at(500, 400)], ration)
  var girths = List.filled(growth.antlers.branches.size, 0)
  for outlay in growth.outlays { girths[outlay.branch] += outlay.bone }
  expect girths == growth.antlers.branches.map(branch => Int(branch.shoot.girth))
}
