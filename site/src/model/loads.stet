// How the stars' weight comes down through the branches, and how much of it bone can bear.
import ./antlers { Antlers, Branch, descends }
import ./geometry { hand }
import ./stars { Star }

// A star, and the tip that it rests on. It has none if it has fallen.
pub data Seat { star: Star, tip: Int? }

// `weight` is in stones. `turning` is each weight times its sideways distance from the branch's
// foot, added up. Clockwise is positive, so stars on opposite sides balance each other.
pub data Load { weight: Int = 0, turning: Int = 0 }

// The most bending that a branch can bear, in stones at one hand's distance.
pub fn strength(branch: Branch) -> Int { 3 * branch.shoot.girth * branch.shoot.girth }

// The bending at a branch's foot, as a percentage of its strength. It's rounded up, so that a
// branch that's even slightly overloaded is above 100.
pub fn strain(branch: Branch, load: Load) -> Int {
  spec limit = 3 * branch.shoot.girth * branch.shoot.girth * hand
  claim (result > 100) == (load.turning.abs() > limit)
  claim (result - 1) * limit < 100 * load.turning.abs() <= result * limit

  load.turning.abs().ceil_div(strength(branch))
}

// The weight that a star puts on a branch. That's all of it if the branch is on the way from its
// tip to the skull, and otherwise none.
pub spec fn weight_on(antlers: Antlers, index: Int, seat: Seat) -> Int {
  tip = seat.tip else return 0
  if descends(antlers, tip, index) { seat.star.weight } else { 0 }
}

pub spec fn turning_on(antlers: Antlers, index: Int, seat: Seat) -> Int {
  tip = seat.tip else return 0
  if not descends(antlers, tip, index) { return 0 }
  seat.star.weight * (antlers.branches[tip].end.x - antlers.branches[index].foot.x)
}

pub spec fn are_carried(antlers: Antlers, seats: [Seat], loads: [Load]) -> Bool {
  loads.size == antlers.branches.size and every index, load in loads {
    load.weight == seats.sum(seat => weight_on(antlers, index, seat))
      and load.turning == seats.sum(seat => turning_on(antlers, index, seat))
  }
}

// The load on every branch.
pub fn carry(antlers: Antlers, seats: [Seat]) -> List<Load> {
  require every seat in seats {
    if seat.tip is some(tip) { 0 <= tip < antlers.branches.size }
  }

  claim are_carried(antlers, seats, result)

  var loads = List.filled(antlers.branches.size, Load {})
  for seat in seats { carry_down(edit loads, antlers, seat) }

  loads
}

// Walks from a star's tip to the skull, adding the star to each branch on the way.
fn carry_down(edit loads: List<Load>, antlers: Antlers, seat: Seat) {
  require loads.size == antlers.branches.size
  require if seat.tip is some(tip) { 0 <= tip < loads.size }
  claim loads.size == antlers.branches.size
  claim every index, load in loads { has_gained(antlers, index, seat, (old loads)[index], load) }

  tip = seat.tip else return
  var next: Int? = tip
  while next is some(here) {
    decreases (next else -1) + 1

    // The branches that the walk has passed are finished. For the rest, being on the way down from
    // here is the same as being on the way down from the tip.
    invariant every index, load in loads {
      if next is some(upcoming) and index <= upcoming {
        load == (old loads)[index]
          and descends(antlers, upcoming, index) == descends(antlers, tip, index)
      } else {
        has_gained(antlers, index, seat, (old loads)[index], load)
      }
    }

    branch = antlers.branches[here]
    loads[here].weight += seat.star.weight
    loads[here].turning += seat.star.weight * (antlers.branches[tip].end.x - branch.foot.x)
    next = branch.parent
  }
}

spec fn has_gained(antlers: Antlers, index: Int, seat: Seat, before: Load, after: Load) -> Bool {
  after.weight == before.weight + weight_on(antlers, index, seat)
    and after.turning == before.turning + turning_on(antlers, index, seat)
}

// No weight is left hanging in the air: some branch that stands on the skull bears all of a star.
pub proof fn reaches_the_skull(antlers: Antlers, star: Star, tip: Int) {
  require 0 <= tip < antlers.branches.size
  decreases tip
  claim any index, branch in antlers.branches {
    branch.parent is none
      and weight_on(antlers, index, Seat { star, tip }) == star.weight
      and descends(antlers, tip, index)
  }

  if antlers.branches[tip].parent is some(parent) { reaches_the_skull(antlers, star, parent) }
}

// Nor does the skull bear a star twice.
pub proof fn reaches_it_once(antlers: Antlers, tip: Int, one: Int, other: Int) {
  require 0 <= tip < antlers.branches.size and 0 <= one < other < antlers.branches.size
  require antlers.branches[one].parent is none and antlers.branches[other].parent is none
  decreases tip
  claim not (descends(antlers, tip, one) and descends(antlers, tip, other))

  if antlers.branches[tip].parent is some(parent) { reaches_it_once(antlers, parent, one, other) }
}
