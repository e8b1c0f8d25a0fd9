import ../drawing/staging
import ../model/trial { forked_trial, tried }

test "one antler is toured before the other, and the stars from left to right" {
  trial = forked_trial()
  expect limbs(staging.waiting(trial), trial.branches())
    == [0, 2, 3, 1, 4, 5].map(index => Subject.branch(index))
  expect stars(staging.waiting(tried(2, "")))
    == [0, 1, 2, 3, 4, 6, 5].map(index => Subject.star(index))
}

test "a tour goes round both ways, and an empty one leads nowhere" {
  tour: List<Subject> = [:star(0), :star(1), :star(2)]
  expect next(tour, :star(2)) == :star(0) and previous(tour, :star(0)) == :star(2)
  expect next(tour, :branch(1)) == :star(0) and previous(tour, none) == :star(2)
  expect next([], :star(0)) is none
}
