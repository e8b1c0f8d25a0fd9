import ./antlers { bracket }
import ./stars { star_at }

fn tips_of(stage: Stage) -> List<Int?> { stage.seats.map(seat => seat.tip) }

test "a sky that the antlers can bear has one stage" {
  stages = settle(bracket(), [star_at(40, 250, weight: 9), star_at(240, 150), star_at(900, 900)])
  expect stages.size == 1 and stages[0].held_count() == 2
  expect tips_of(stages[0]) == [1, 3, none]
}

test "the most strained branch breaks, and takes only its own descendants" {
  // Branch 2 is bent by 8 stone-hands and branch 3 by 4, and each can bear 3.
  stages = settle(bracket(), [star_at(40, 250), star_at(300, 150, weight: 4)])
  expect stages.map(stage => stage.crack) == [2, none]
  expect stages[1].standing == [true, true, false, false]
  expect tips_of(stages[1]) == [1, none]
}

test "a star whose tip has gone slips to another within reach" {
  stages = settle(bracket(), [star_at(200, 210, weight: 4)])
  expect stages.map(stage => tips_of(stage)) == [[3], [1]]
  expect stages[1].loads.map(load => load.weight) == [4, 4, 0, 0]
}

test "no antlers hold no stars" {
  stages = settle(Antlers(0), [star_at(0, 100)])
  expect stages.size == 1 and stages[0].held_count() == 0
}
