// The language in which the player writes growth rules. Each rule reads as a sentence, such as
// "If its girth is under 3 and it's on the main beam, then thicken".

pub const max_rules = 7
pub const max_conditions = 2

// The numbers that a test or a move can be given. One that takes no number has only 0.
pub data Scale { low: Int = 0, high: Int = 0, usual: Int = 0, unit: Unit = :plain }
pub type Unit = plain | hands | degrees

pub fn Scale.has(self, amount: Int) -> Bool { @low <= amount <= @high }
pub fn Scale.is_adjustable(self) -> Bool { @low < @high }

const no_number = Scale {}
const girths = Scale { low: 2, high: 8, usual: 3 }
const fork_counts = Scale { low: 1, high: 5, usual: 2 }
const lengths = Scale { low: 1, high: 10, usual: 3, unit: :hands }
const distances = Scale { low: 1, high: 16, usual: 6, unit: :hands }
const spreads = Scale { low: 5, high: 90, usual: 30, unit: :degrees }
const turns = Scale { low: 1, high: 60, usual: 10, unit: :degrees }

// What a rule can ask about a tip.
pub table Test | label: Str                 | scale: Scale {
  perch        | "a star would rest on it"  | no_number
  loose        | "a loose star is within"   | distances
  thinner      | "its girth is under"       | girths
  longer       | "its length is at least"   | lengths
  fewer        | "its forks are fewer than" | fork_counts
  forked       | "its forks are at least"   | fork_counts
  above        | "its height is at least"   | distances
  below        | "its height is under"      | distances
  wider        | "its spread is at least"   | distances
  leaning      | "its lean is at least"     | spreads
  beam         | "it’s on the main beam"    | no_number
  inner        | "it’s an inner tine"       | no_number
  outer        | "it’s an outer tine"       | no_number
  left         | "it’s on the left antler"  | no_number
  right        | "it’s on the right antler" | no_number
}

// What a rule can tell a tip to do.
pub table Move | label: Str               | scale: Scale {
  extend       | "extend"                 | no_number
  fork         | "fork in two"            | spreads
  tine_in      | "fork off an inner tine" | spreads
  tine_out     | "fork off an outer tine" | spreads
  bend_in      | "bend inward"            | turns
  bend_out     | "bend outward"           | turns
  bend_up      | "bend upward"            | turns
  seek         | "bend to a loose star"   | turns
  thicken      | "thicken"                | no_number
  rest         | "rest"                   | no_number
}

pub data Condition { test: Test, amount: Int } where test.scale.has(amount)
pub data Action { move: Move, amount: Int } where move.scale.has(amount)

pub fn Condition.new(test: Test) -> Condition { Condition { test, amount: test.scale.usual } }
pub fn Action.new(move: Move) -> Action { Action { move, amount: move.scale.usual } }

// A rule with no conditions applies to every tip. The id stays with a rule as it's moved about.
pub data Rule { key id: Int, conditions: List<Condition>, action: Action }
  where conditions.size <= max_conditions

expect Test.all.all(test => test.scale.has(test.scale.usual))
expect Move.all.all(move => move.scale.has(move.scale.usual))
