// A stem of girth 3, which forks into a short upright tine and a level one that's two hands long.
//
//     1
//     |
//     +--2--3
//     |
//     0
pub fn bracket() -> Antlers {
  var antlers = Antlers(20)
  antlers.sprout(none, Shoot { side: :right, heading: 0, girth: 3 })
  antlers.sprout(0, Shoot { side: :right, heading: 0 })
  antlers.sprout(0, Shoot { side: :right, heading: 90 })
  antlers.sprout(2, Shoot { side: :right, heading: 90 })
  antlers
}

test "each branch starts where its parent ends, and costs its girth" {
  antlers = bracket()
  ends = antlers.branches.map(branch => (branch.end.x, branch.end.y))
  expect ends == [(40, 100), (40, 200), (140, 100), (240, 100)]
  expect antlers.bone_used() == 6 and antlers.bone_left == 14
}

test "the last branch is only as thick as the bone that's left" {
  var antlers = Antlers(5)
  antlers.sprout(none, Shoot { side: :left, heading: 0, girth: 2 })
  antlers.thicken(0)
  antlers.sprout(0, antlers.branches[0].shoot)
  expect antlers.branches.map(branch => branch.shoot.girth) == [3, 2]
  expect antlers.bone_left == 0
}

test "the tips are the branches that nothing grows from" {
  expect bracket().tips() == [1, 3]
  expect Antlers(5).tips().is_empty()
}

test "a limb is a branch and its descendants" {
  expect bracket().limb(0) == [true, true, true, true]
  expect bracket().limb(1) == [false, true, false, false]
  expect bracket().limb(2) == [false, false, true, true]
}
