import random
import ./samples { crown, hung, twins }
import ./skies { Refusal }

// In the Crown, Rowan is at (-5, 13).
const haw = 2

test "Haw can go to two hands from Rowan, but no nearer, and not out of the sky" {
  expect edited(crown(), :move_star(haw, -3, 13)).stars[haw] == hung("Haw", -3, 13, weight: 2)
  expect edited(crown(), :move_star(haw, -4, 12)) fails Refusal.too_close("Rowan", "Haw")
  expect edited(crown(), :move_star(haw, -2, 14)) fails Refusal.bad_place
  expect edited(crown(), :move_star(haw, 12, 11)) fails Refusal.bad_place
}

test "names are trimmed before they're judged" {
  expect edited(crown(), :rename_star(haw, each("Rowan", " Rowan\u{a0}"))) fails Refusal.name_taken(
    "Rowan"
  )
  expect edited(crown(), :rename_star(haw, " ")) fails Refusal.bad_name
  expect edited(crown(), :rename("\u{3000}")) fails Refusal.bad_name
  expect edited(crown(), :rename(" {"x".repeat(24)} ")).name == "x".repeat(24)
  expect edited(crown(), :rename_star(haw, " Haw ")) == crown()
}

test "rations of 20 and 400 are taken, and 19 and 401 aren't" {
  for ration in [20, 400] { expect edited(crown(), :set_ration(ration)).ration == ration }
  for ration in [19, 401] {
    expect edited(crown(), :set_ration(ration)) fails Refusal.bad_ration
  }
}

test "six stars can be added to the Crown, and not a seventh" {
  var sky = edited(crown(), :rename_star(haw, "Star 7"))
  for _ in 0..6 { sky = edited(sky, :add_star) }
  expect sky.stars[6] == hung("Star 8", 0, 8) and sky.stars.size == 12
  expect edited(sky, :add_star) fails Refusal.too_many_stars
}

test "neither of two stars can be removed" {
  expect edited(twins(), :remove_star(each(0, 1))) fails Refusal.too_few_stars
}

// A sky of any size. Its stars are often crowded into a corner or a column.
pub fn drawn_sky(seed: Int) -> Sky {
  var rng = random.new(seed), stars = List<Hung>()
  (left, lowest) = (rng.between(-11, 11), rng.between(3, 13))
  (right, is_heavy) = (rng.between(left, 11), rng.chance(0.5))
  for attempt in 0..rng.between(0, 80) {
    (across, up) = (rng.between(left, right), rng.between(lowest, 13))
    if stars.size == 12 or stars.any(star => star.crowds(across, up)) { continue }
    stars.push(hung("S{attempt}", across, up, weight: if is_heavy { 9 } else { rng.between(1, 9) }))
  }

  Sky("Drawn", rng.between(20, 400), if stars.size < 2 { twins().stars } else { stars }) catch _ {
    panic("it was drawn within the limits")
  }
}

test "a star can be added to any sky that isn't full, and comes last" (seed: Int) {
  var sky = drawn_sky(seed)
  while sky.stars.size < 12 {
    more = edited(sky, :add_star)
    expect more.stars.size == sky.stars.size + 1
    expect edited(more, :remove_star(sky.stars.size)) == sky
    sky = more
  }
}
