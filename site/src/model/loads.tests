import ./antlers { Shoot, bracket }
import ./stars { star_at }

fn seat(weight: u8, tip: Int?) -> Seat { Seat { star: star_at(0, 0, weight: weight), tip } }

test "weight adds up toward the skull, and bends a branch by its sideways distance" {
  loads = carry(bracket(), [seat(5, 1), seat(2, 3), seat(9, none)])
  expect loads.map(load => load.weight) == [7, 5, 2, 2]
  expect loads.map(load => load.turning) == [400, 0, 400, 200]
}

test "stars on opposite sides of a fork balance" {
  var antlers = Antlers(3)
  antlers.sprout(none, Shoot { side: :left, heading: 0 })
  antlers.sprout(0, Shoot { side: :left, heading: -90 })
  antlers.sprout(0, Shoot { side: :left, heading: 90 })
  loads = carry(antlers, [seat(3, 1), seat(3, 2)])
  expect loads.map(load => load.turning) == [0, -300, 300]
  expect loads[0].weight == 6
}

test "twice the girth is four times as strong" {
  (stem, tine) = (bracket().branches[0], bracket().branches[1])
  expect strength(tine) == 3 and strength(stem) == 27
  expect strain(tine, Load { turning: -300 }) == 100
  expect strain(tine, Load { turning: 301 }) == 101
  expect strain(stem, Load { turning: 1350 }) == 50
}
