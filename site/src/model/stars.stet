// Stars, and which tip each one rests on.
import ./antlers { Antlers, is_oldest_first }
import ./geometry { Point, gap_squared, hand }

// A star can sink this far from its place in the sky.
pub const reach = 2 * hand

// The weight is in stones.
pub data Star { name: Text, place: Point, weight: u8 }

// A star only ever sinks, so its reach is the half of a circle that lies beneath it.
pub fn Star.can_reach(self, point: Point) -> Bool {
  claim result == is_within_reach(self, point)

  point.y <= @place.y and @place.distance_squared(point) <= reach * reach
}

pub spec fn is_within_reach(star: Star, point: Point) -> Bool {
  point.y <= star.place.y and gap_squared(star.place, point) <= 200 * 200
}

// `perch` is the nearest of `tips` that's within reach, or none if the star can reach none of them.
// Of two that are as near, it's the older.
pub spec fn is_perch(antlers: Antlers, tips: [Int], star: Star, perch: Int?) -> Bool {
  if tips.any(tip => not (0 <= tip < antlers.branches.size)) { return false }
  chosen = perch else return tips.all(tip => not is_within_reach(star, antlers.branches[tip].end))
  if not tips.has(chosen) { return false }
  point = antlers.branches[chosen].end
  is_within_reach(star, point) and tips.all(tip => {
    other = antlers.branches[tip].end
    not is_within_reach(star, other)
      or gap_squared(star.place, point) < gap_squared(star.place, other)
      or gap_squared(star.place, point) == gap_squared(star.place, other) and chosen <= tip
  })
}

// The tip that this star comes to rest on.
pub fn Star.perch(self, antlers: Antlers, tips: [Int]) -> Int? {
  require every tip in tips { 0 <= tip < antlers.branches.size }
  proved require is_oldest_first(tips)
  claim is_perch(antlers, tips, self, result)

  tips
    .filter(tip => @can_reach(antlers.branches[tip].end))
    .min_by(tip => @place.distance_squared(antlers.branches[tip].end))
}
