// Stars, and which tip each one rests on.
import ./antlers { Antlers }
import ./geometry { Point, hand }

// A star can sink this far from its place in the sky.
pub const reach = 2 * hand

// The weight is in stones.
pub data Star { name: Text, place: Point, weight: u8 }

// A star only ever sinks, so its reach is the half of a circle that lies beneath it.
pub fn Star.can_reach(self, point: Point) -> Bool {
  claim if result {
    point.y <= @place.y and (point.x - @place.x).abs() <= 2 * hand
  }

  point.y <= @place.y and @place.distance_squared(point) <= reach * reach
}

// `perch` is the nearest of `tips` that's within reach, or none if the star can reach none of them.
pub spec fn is_perch(antlers: Antlers, tips: [Int], star: Star, perch: Int?) -> Bool {
  if tips.any(tip => not (0 <= tip < antlers.branches.size)) { return false }
  match perch {
    none => tips.all(tip => not star.can_reach(antlers.branches[tip].end))
    some(chosen) => {
      if not tips.has(chosen) { return false }
      point = antlers.branches[chosen].end
      star.can_reach(point) and tips.all(tip => {
        other = antlers.branches[tip].end
        not star.can_reach(other)
          or star.place.distance_squared(point) <= star.place.distance_squared(other)
      })
    }
  }
}

// The tip that this star comes to rest on. Of two that are as near, it takes the first.
pub fn Star.perch(self, antlers: Antlers, tips: [Int]) -> Int? {
  require every tip in tips { 0 <= tip < antlers.branches.size }
  claim is_perch(antlers, tips, self, result)

  tips
    .filter(tip => @can_reach(antlers.branches[tip].end))
    .min_by(tip => @place.distance_squared(antlers.branches[tip].end))
}
