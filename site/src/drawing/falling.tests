import ../input/pointing
import ../model/autumns { autumns }
import ../model/hanging { drawn_sky }
import ../model/patterns { answers }
import ../model/plain_growth { lively_rules }
import ../model/puzzles { Puzzle }
import ../model/samples { crowding_text, crown, hung, parsed, twin_rules }
import ../model/skies { Sky }
import ../model/stars { star_at }
import ../model/trial { spikes }
import ./camera { Camera }
import ./scene { Scene, point_radius }

test "stars that share a tip pile up, so that none is hidden" {
  // With no rules, the right bud's tip is at (117, 64).
  trial = Trial(Puzzle { ..spikes(1, 1).puzzle, stars: [star_at(120, 150), star_at(150, 200)] }, [])
  lights = seated(trial, 0, pose.growing(trial.growth, 1.0))
  expect lights[0].place.x == lights[1].place.x
  expect (lights[0].place.y - lights[1].place.y).is_near(2.0 * star_radius(1), 0.001)
}

test "stars on neighboring tips may overlap under an autumn, but not under the same sky of mine" {
  rules = parsed(crowding_text)
  (puzzle, is_overlapping) = each((autumns[0].puzzle(), true), (crown().puzzle(), false))
  trial = Trial(puzzle, rules)
  lights = seated(trial, 0, pose.loaded(trial, none, 0, 1.0))
  (haw, sloe) = (lights[2], lights[3])
  room = star_radius(haw.weight) + star_radius(sloe.weight)
  expect ((haw.place - sloe.place).length() < room - 0.001) == is_overlapping
}

// Where a star lands doesn't depend on the rules, and with none they all fall.
test "every fallen star of every autumn lies wholly inside a picture of any size" (
  width: u16,
  height: u16,
) {
  size = Vector { x: F64(width) + 1.0, y: F64(height) + 1.0 }
  for autumn in autumns {
    trial = Trial(autumn.puzzle(), [])
    for light in seated(trial, 0, pose.growing(trial.growth, 1.0)) {
      middle = Camera {}.to_canvas(light.place, size)
      radius = point_radius(light.weight) * Camera {}.scale(size)
      expect light.fallen == 1.0 and light.place.y > ground
      expect radius < middle.x < size.x - radius and radius < middle.y < size.y - radius
    }
  }
}

test "an autumn's stars land straight below their places" {
  for autumn in autumns {
    expect landings(autumn.stars).map(it => it.x) == autumn.stars.map(it => F64(it.place.x) / 100.0)
  }
}

// No disc covers another, so each number can be read and points to its own star. The camera at
// rest shows 13 hands to each side, from 15.25 above the skull to 11.25 below it.
fn expect_legible(lights: [Light]) {
  scene = Scene { bones: [], lights, figure: [] }
  for index, light in lights {
    expect pointing.subject_at(scene, light.place) == :star(index)
    for other in lights[..index] {
      room = star_radius(light.weight) + star_radius(other.weight)
      expect (light.place - other.place).length() > room - 0.001
    }

    if light.fallen == 1.0 {
      radius = point_radius(light.weight)
      expect light.place.x.abs() + radius < 13.0 and ground < light.place.y < 11.25 - radius
    } else {
      radius = star_radius(light.weight) - 0.001
      expect light.place.x.abs() + radius < 13.0 and light.place.y - radius > -15.25
    }
  }
}

test "in any sky of the player's, at every stage, each star can be read and pointed at" (
  seed: Int,
) {
  expect_legible_throughout(seed)
}

test "a star stays in the picture when its antler's sag lifts its tip out" {
  expect_legible_throughout(-39759905)
}

fn expect_legible_throughout(seed: Int) {
  puzzle = drawn_sky(seed).puzzle()
  for rules in [[], twin_rules, lively_rules(seed), answers[seed.floor_mod(answers.size)]] {
    trial = Trial(puzzle, rules)
    for stage in 0..=trial.crack_count() {
      expect_legible(seated(trial, stage, pose.loaded(trial, none, stage, 1.0)))
    }
  }
}

test "twelve of the heaviest stars land clear of each other, even from two columns at the edge" {
  side = each(-1, 1)
  stars =
    List.filled_by(12, at => hung("S{at}", side * (11 - at / 6 * 2), 3 + at % 6 * 2, weight: 9))
  trial = Trial(Sky("Edge", 20, stars).puzzle(), [])
  expect_legible(seated(trial, 0, pose.growing(trial.growth, 1.0)))
}

test "a pile at the top of the sky stays in the picture" {
  stars = List.filled_by(3, at => hung("S{at}", 2 * at - 2, 13, weight: 9))
  trial = Trial(Sky("Top", 400, stars).puzzle(), answers[0])
  expect trial.stages[0].held_count() == 3

  // Their tips are drawn together at the greatest height that a star can rest on.
  bones = pose.growing(trial.growth, 1.0).map(bone => Bone { ..bone, end: Vector { y: -13.0 } })
  expect_legible(seated(trial, 0, bones))
}
