import ./autumns { autumns }
import ./geometry { Point }
import ./samples { parsed }
import ./stars { Star }

// Two straight antlers of girth 2, each three hands long, with their tips at (±271, 192). Each is
// bent at the skull by 2.31 stone-hands for every stone on its tip, and can bear 12. A third star
// is out of reach.
pub fn spikes(left_weight: u8, right_weight: u8) -> Trial {
  stars: List<Star> = [
    Star { name: "Left", place: Point { x: -300, y: 300 }, weight: left_weight },
    Star { name: "Right", place: Point { x: 300, y: 300 }, weight: right_weight },
    Star { name: "High", place: Point { x: 0, y: 900 }, weight: 1 },
  ]
  puzzle = Puzzle {
    name: "The Test",
    kind: :autumn(thrifty: 6, is_plural: false),
    ration: 20,
    stars,
    figure: [[0, 2, 1]],
  }

  Trial(puzzle, parsed("if thinner 2 then thicken, if longer 3 then rest, extend"))
}

test "a trial grows antlers and settles the sky on them" {
  trial = spikes(5, 6)
  expect trial.bone_used() == 12 and not trial.is_held()
  expect trial.strain(0, 0) == 97 and trial.strain(0, 1) == 116
  expect trial.crack_count() == 1 and trial.last_stage().held_count() == 1
}

// Each antler is a stem of girth 2 that forks into two thin tines. On the right, the stem ends at
// (117, 64), and the tines at (216, 78) and (148, 159). A star of 4 stones is nearer the first,
// which it bends by 3.96 stone-hands. That's too much, but the second is only bent by 1.24.
pub fn forked_trial() -> Trial {
  star = Star { name: "Lone", place: Point { x: 300, y: 160 }, weight: 4 }
  puzzle = Puzzle { ..spikes(1, 1).puzzle, ration: 8, stars: [star], figure: [] }
  Trial(puzzle, parsed("if thinner 2 then thicken, fork 32"))
}

test "the sky is held if every star has a tip at the end, even after a crack" {
  trial = forked_trial()
  expect trial.crack_count() == 1 and trial.is_held()
}

pub fn tried(year: Int, rules: Str) -> Trial { Trial(autumns[year].puzzle(), parsed(rules)) }

pub const eight_cracks =
  "if perch then rest, if beam and thinner 3 then thicken, if longer 2 and fewer 2 then fork 30, "
    + "seek 45"

// Under the Anvil, the first crack's star is saved, and the right beam then breaks at the skull.
pub const harmless_first_crack = "if perch then rest, if beam and thinner 4 then thicken, "
  + "if beam and longer 2 then tine_in 42, if beam then bend_in 5, seek 13"

test "in a long collapse, each crack takes its own limb and no other's" {
  trial = tried(5, eight_cracks)
  expect trial.crack_count() == 8
  for stage in 0..8 {
    limb = trial.growth.antlers.limb(trial.crack(stage))
    for index, stood in trial.stages[stage].standing {
      expect trial.stages[stage + 1].standing[index] == (stood and not limb[index])
    }
  }
}
