// One set of rules, tried against one puzzle's sky.
import ./antlers { Branch, is_tip }
import ./collapse { Stage, is_collapse, settle }
import ./growth { Growth, grow }
import ./loads
import ./puzzles { Puzzle }
import ./rules { Rule }
import ./stars { Star, is_within_reach }

pub type Trial {
  pub readonly puzzle: Puzzle,
  pub readonly growth: Growth,
  pub readonly stages: List<Stage>,
}
  claim @stages.size >= 1
  claim @growth.antlers.ration == @puzzle.ration
  // The page shows nothing but Trials, so this carries the rules of stars, weight and breaks to it.
  claim is_collapse(@growth.antlers, @puzzle.stars, @stages)

pub fn Trial.new(puzzle: Puzzle, rules: [Rule]) -> Trial {
  claim result.puzzle == puzzle
  claim result.growth == grow(rules, puzzle.stars, puzzle.ration)

  growth = grow(rules, puzzle.stars, puzzle.ration)
  stages = settle(growth.antlers, puzzle.stars)
  Trial { puzzle, growth, stages }
}

pub fn Trial.branches(self) -> [Branch] { @growth.antlers.branches }
pub fn Trial.last_stage(self) -> read Stage { @stages[@stages.size - 1] }

pub fn Trial.bone_used(self) -> Int {
  claim result == @growth.antlers.branches.sum(branch => branch.shoot.girth)
  claim result <= @puzzle.ration

  @growth.antlers.bone_used()
}

pub fn Trial.crack_count(self) -> Int {
  claim 0 <= result < @stages.size
  claim every index, stage in @stages { (stage.crack is not none) == (index < result) }

  @stages.size - 1
}

pub fn Trial.is_held(self) -> Bool {
  spec antlers = @growth.antlers
  spec standing = @stages[@stages.size - 1].standing
  claim result == every seat in @stages[@stages.size - 1].seats { seat.tip is not none }

  // The player is neither denied a sky nor given one: it's held exactly if the antlers that are
  // left have a tip within reach of each of the puzzle's stars.
  claim result == every star in @puzzle.stars {
    any tip, branch in antlers.branches {
      is_tip(antlers, tip) and standing[tip] and is_within_reach(star, branch.end)
    }
  }

  @last_stage().held_count() == @puzzle.stars.size
}

pub fn Trial.strain(self, stage: Int, branch: Int) -> Int {
  claim result == loads.strain(@growth.antlers.branches[branch], @stages[stage].loads[branch])

  loads.strain(@branches()[branch], @stages[stage].loads[branch])
}

// The stars that had no tip within reach even before anything broke.
pub fn Trial.unreached_stars(self) -> List<Star> {
  spec antlers = @growth.antlers
  claim every star: Star {
    result.has(star)
      == (@puzzle.stars.has(star) and every tip, branch in antlers.branches {
        not (is_tip(antlers, tip) and is_within_reach(star, branch.end))
      })
  }

  @stages[0].seats.filter(seat => seat.tip is none).map(seat => seat.star)
}

// The first stage whose crack is to blame for a star that fell, if any is.
pub fn Trial.costly_crack(self) -> Int? {
  spec last = @stages[@stages.size - 1]

  // A crack is only blamed if it took the tip from under a star that ended up on the ground.
  claim if result is some(stage) {
    0 <= stage < @stages.size - 1 and any star, seat in last.seats {
      seat.tip is none and @stages[stage].seats[star].tip != @stages[stage + 1].seats[star].tip
    }
  }

  // None is blamed only if the stars that fell never had a tip.
  claim if result is none {
    every star, seat in last.seats {
      if seat.tip is none { @stages[0].seats[star].tip is none }
    }
  }

  for stage in 0..@stages.size - 1 {
    invariant every star, seat in last.seats {
      if seat.tip is none { @stages[stage].seats[star].tip == @stages[0].seats[star].tip }
    }

    (before, after) = (@stages[stage].seats, @stages[stage + 1].seats)
    for star, seat in @last_stage().seats {
      if seat.tip is none and before[star].tip != after[star].tip { return stage }
    }
  }

  none
}

// The branch that breaks at the end of a stage, which mustn't be the last.
pub fn Trial.crack(self, stage: Int) -> Int {
  claim @stages[stage].crack == result

  @stages[stage].crack else panic("nothing breaks in the last stage")
}
