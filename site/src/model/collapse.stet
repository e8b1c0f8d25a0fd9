// What happens when the sky settles. The most strained branch breaks, its stars look for other
// tips, and that goes on until what's left can bear its load.
import ./antlers { Antlers, descends, is_tip }
import ./loads { Load, Seat, are_carried, carry, strain }
import ./stars { Star, is_perch }

// How things stand between one break and the next.
pub data Stage {
  // For each branch, whether it's still attached.
  standing: List<Bool>,
  // The tips that are still attached. A stump isn't a tip.
  tips: List<Int>,
  // For each star, where it rests.
  seats: List<Seat>,
  // For each branch, what it carries.
  loads: List<Load>,
  // The branch that breaks next, if any is overloaded.
  crack: Int?,
}

pub fn Stage.held_count(self) -> Int {
  claim result + @seats.count(seat => seat.tip is none) == @seats.size

  @seats.count(seat => seat.tip is not none)
}

// Every star is on the nearest standing tip within reach, and its weight is carried down.
spec fn is_settled(antlers: Antlers, stars: [Star], stage: Stage) -> Bool {
  stage.standing.size == antlers.branches.size
    and (every tip in stage.tips { is_tip(antlers, tip) and stage.standing[tip] })
    and (every index, stands in stage.standing {
      if stands and is_tip(antlers, index) { stage.tips.has(index) }
    })
    and stage.seats.size == stars.size
    and (every index, seat in stage.seats {
      seat.star == stars[index] and is_perch(antlers, stage.tips, seat.star, seat.tip)
    })
    and are_carried(antlers, stage.seats, stage.loads)
}

// `crack` is overloaded, no standing branch is more strained, and no older one is as strained. Or
// it's none, and all can bear their loads.
spec fn is_worst(antlers: Antlers, standing: [Bool], loads: [Load], crack: Int?) -> Bool {
  limit = match crack {
    none => 100
    some(broken) => {
      if not (0 <= broken < standing.size and standing[broken]) { return false }
      if strain(antlers.branches[broken], loads[broken]) <= 100 { return false }
      strain(antlers.branches[broken], loads[broken])
    }
  }

  every index, stands in standing {
    if stands {
      percent = strain(antlers.branches[index], loads[index])
      percent < limit or percent == limit and index >= (crack else 0)
    }
  }
}

// All that's lost between two stages is the cracked branch and its descendants.
spec fn follows(antlers: Antlers, before: Stage, standing: [Bool]) -> Bool {
  broken = before.crack else return false
  standing.size == before.standing.size and every index, stands in standing {
    stands == (before.standing[index] and not descends(antlers, index, broken))
  }
}

// No branch is left floating in the air after its parent has gone.
spec fn hangs_together(antlers: Antlers, standing: [Bool]) -> Bool {
  standing.size == antlers.branches.size and every index, branch in antlers.branches {
    if standing[index] and branch.parent is some(parent) { standing[parent] }
  }
}

// These are all the stages, from the whole antlers to the first in which nothing breaks.
pub spec fn is_collapse(antlers: Antlers, stars: [Star], stages: [Stage]) -> Bool {
  stages.size >= 1
    and stages[0].standing.all(stands => stands)
    and stages[stages.size - 1].crack is none
    and (every stage in stages { is_settled(antlers, stars, stage) })
    and (every stage in stages { is_worst(antlers, stage.standing, stage.loads, stage.crack) })
    and (every next in 1..stages.size { follows(antlers, stages[next - 1], stages[next].standing) })
    and (every stage in stages { hangs_together(antlers, stage.standing) })
}

pub fn settle(antlers: Antlers, stars: [Star]) -> List<Stage> {
  claim terminates
  claim is_collapse(antlers, stars, result)

  var stages = List<Stage>()
  var standing = List.filled(antlers.branches.size, true)
  loop {
    decreases standing.count(stands => stands)
    invariant if stages.is_empty() {
      standing.all(stands => stands)
    } else {
      stages[0].standing.all(stands => stands)
        and follows(antlers, stages[stages.size - 1], standing)
    }

    stage = weigh(antlers, stars, standing)
    stages.push(stage)
    broken = stage.crack else return stages
    standing = without_limb(antlers, standing, broken)
  }
}

fn weigh(antlers: Antlers, stars: [Star], standing: [Bool]) -> Stage {
  require standing.size == antlers.branches.size
  claim result.standing == standing and is_settled(antlers, stars, result)
  claim is_worst(antlers, standing, result.loads, result.crack)

  tips = antlers.tips().filter(tip => standing[tip])
  seats = stars.map(star => Seat { star, tip: star.perch(antlers, tips) })
  loads = carry(antlers, seats)
  Stage { standing, tips, seats, loads, crack: find_crack(antlers, standing, loads) }
}

fn find_crack(antlers: Antlers, standing: [Bool], loads: [Load]) -> Int? {
  require standing.size == antlers.branches.size and loads.size == standing.size
  claim is_worst(antlers, standing, loads, result)

  var crack: Int? = none, worst = 100
  for index, branch in antlers.branches {
    invariant match crack {
      none => worst == 100
      some(found) => 0 <= found < index
        and standing[found]
        and worst > 100
        and worst == strain(antlers.branches[found], loads[found])
    }

    // No standing branch so far would break before the one that's been found.
    invariant every earlier in 0..index {
      if standing[earlier] {
        percent = strain(antlers.branches[earlier], loads[earlier])
        percent < worst or percent == worst and earlier >= (crack else 0)
      }
    }

    if standing[index] and strain(branch, loads[index]) > worst {
      (crack, worst) = (index, strain(branch, loads[index]))
    }
  }

  crack
}

fn without_limb(antlers: Antlers, standing: [Bool], broken: Int) -> List<Bool> {
  proved require hangs_together(antlers, standing)
  require 0 <= broken < standing.size and standing[broken]
  claim hangs_together(antlers, result)
  claim every index, stands in result {
    stands == (standing[index] and not descends(antlers, index, broken))
  }

  claim result.count(stands => stands) < standing.count(stands => stands)

  limb = antlers.limb(broken)
  var left = List<Bool>()
  for index, stands in standing { left.push(stands and not limb[index]) }

  left
}

// A crack never costs a star whose own tip is still standing, or even moves it. Nor does it bring
// back one that has fallen.
pub proof fn spares_other_stars(
  antlers: Antlers,
  stars: [Star],
  before: Stage,
  after: Stage,
  star: Int,
) {
  require is_settled(antlers, stars, before) and is_settled(antlers, stars, after)
  require follows(antlers, before, after.standing) and 0 <= star < stars.size
  claim match before.seats[star].tip {
    some(tip) => not after.standing[tip] or after.seats[star].tip == tip
    none => after.seats[star].tip is none
  }
}

// No star is held up by thin air: every branch from a standing tip to the skull is standing too.
pub proof fn rests_on_standing_bone(antlers: Antlers, standing: [Bool], tip: Int, index: Int) {
  require hangs_together(antlers, standing) and 0 <= tip < standing.size and standing[tip]
  require 0 <= index < standing.size
  decreases tip
  claim if descends(antlers, tip, index) { standing[index] }

  if antlers.branches[tip].parent is some(parent) {
    rests_on_standing_bone(antlers, standing, parent, index)
  }
}
