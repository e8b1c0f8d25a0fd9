import ./autumns { autumns }
import ./trial { Trial }

test "each autumn's answer holds it without a crack, and leaves thrift to the player" {
  year = each(0..autumns.size)
  trial = Trial(autumns[year].puzzle(), answers[year])
  expect trial.is_held() and trial.crack_count() == 0
  expect trial.bone_used() > autumns[year].thrifty
}

test "no pattern holds every sky" {
  for pattern in patterns {
    expect autumns.count(autumn => Trial(autumn.puzzle(), pattern.rules).is_held()) <= 2
  }
}
