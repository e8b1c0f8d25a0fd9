import ./geometry { hand }
import ./samples { parsed }
import ./trial { Trial }

// A search found these. Each gives the girth of the beams, and then how they fork and bend.
const thrifty_answers: List<Text> = [
  "3 then thicken, if longer 5 and fewer 2 then fork 25, seek 5",
  "4 then thicken, if longer 4 and fewer 3 then fork 45, seek 10",
  "4 then thicken, if longer 3 and fewer 3 then fork 35, seek 10",
  "4 then thicken, if beam and longer 2 then tine_in 65, if beam then bend_in 12, seek 40",
  "4 then thicken, if longer 4 and fewer 2 then fork 35, seek 10",
  "5 then thicken, if longer 3 and fewer 3 then fork 35, seek 10",
  "6 then thicken, if longer 2 and fewer 3 then fork 55, seek 40",
]

test "every autumn can be held thriftily" {
  year = each(0..autumns.size)
  rules = parsed("if perch then rest, if beam and thinner {thrifty_answers[year]}")
  trial = Trial(autumns[year].puzzle(), rules)
  expect trial.is_held() and trial.puzzle.earns_gold(trial.bone_used())
}

test "the sky is a hand lower every autumn" {
  tops = autumns.map(autumn => autumn.stars.map(it => it.place.y / hand).max() else 0)
  expect tops == [13, 12, 11, 10, 9, 8, 7]
}

test "every star is part of its constellation's figure" {
  for autumn in autumns {
    joined = Set.of(autumn.figure.flat_map(line => line))
    expect joined == Set.of(List.filled_by(autumn.stars.size, index => index))
  }
}
