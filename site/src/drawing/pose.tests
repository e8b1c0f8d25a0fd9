import ../model/trial { forked_trial, spikes }

test "growth is replayed a round at a time" {
  // The four rounds are the buds, a thickening, and two extensions.
  growth = spikes(1, 1).growth
  expect [0.0, 0.25, 0.5, 0.75, 1.0].map(at => growing(growth, at).size) == [0, 2, 2, 4, 6]
  expect growing(growth, 0.5)[0].foot_width > growing(growth, 0.25)[0].foot_width
  expect (growing(growth, 0.125)[1].end - Vector { x: 0.785, y: -0.32 }).length() < 0.001
}

test "each loaded branch has the color of its own strain" {
  // On the left, 5 stones are 2.31, 1.54 and 0.77 hands out from the three feet.
  colors = loaded(spikes(5, 6), none, 0, 1.0).map(bone => bone.color.css())
  expected = [97.0, 65.0, 33.0].map(percent => heat.color_of(percent).css())
  expect [colors[0], colors[2], colors[4]].list() == expected
  expect colors[1] == heat.overloaded.css()
}

test "only the forks and branches that carry a star are colored" {
  bones = loaded(forked_trial(), none, 0, 1.0)
  expect bones.filter(bone => bone.color != ivory).map(bone => bone.branch) == [1, 5]
  expect bones.filter(bone => bone.glow > 0.0).map(bone => bone.branch) == [1, 5]
}

test "both antlers bow downward" {
  bones = loaded(spikes(5, 5), none, 0, 1.0)
  expect bones[4].end.y > -1.92 and bones[5].end.y > -1.92
}
