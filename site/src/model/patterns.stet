// Ready-made rules to start from.
import ./notation
import ./rules { Rule }

pub data Pattern { key name: Text, rules: List<Rule> }

fn written(lines: [Str]) -> List<Rule> {
  notation.read(lines.join(", ")) else panic("a pattern is misspelled")
}

// A curved beam, with tines that come off its inner side and seek out stars.
fn beam_and_tines(girth: Int, spacing: Int, spread: Int, curve: Int, seek: Int) -> List<Rule> {
  written([
    "if perch then rest",
    "if beam and thinner {girth} then thicken",
    "if beam and longer {spacing} then tine_in {spread}",
    "if beam then bend_in {curve}",
    "seek {seek}",
  ])
}

// A trunk that forks evenly, and then forks again.
fn even_forks(girth: Int, spacing: Int, forks: Int, spread: Int, seek: Int) -> List<Rule> {
  written([
    "if perch then rest",
    "if beam and thinner {girth} then thicken",
    "if longer {spacing} and fewer {forks} then fork {spread}",
    "seek {seek}",
  ])
}

// A new player starts with these. They reach every star of the first autumn, and then crack.
pub const first_rules: List<Rule> = beam_and_tines(2, 2, 40, 6, 10)

const candelabra: List<Rule> = written([
  "if above 7 then rest",
  "if beam and wider 9 then rest",
  "if beam and thinner 3 then thicken",
  "if beam and longer 2 then tine_in 35",
  "if beam then bend_out 4",
  "bend_up 20",
])

const coral: List<Rule> = written([
  "if forked 3 and longer 3 then rest",
  "if beam and thinner 4 then thicken",
  "if longer 3 then fork 24",
  "bend_up 5",
])

pub const patterns: List<Pattern> = [
  Pattern { name: "Red deer", rules: first_rules },
  Pattern { name: "Oak", rules: even_forks(4, 3, 3, 25, 10) },
  Pattern { name: "Candelabra", rules: candelabra },
  Pattern { name: "Coral", rules: coral },
]

// A way to hold each autumn, for a player who's stuck. None of them is thrifty.
pub const answers: List<List<Rule>> = [
  beam_and_tines(3, 2, 40, 6, 10),
  beam_and_tines(4, 3, 35, 5, 20),
  beam_and_tines(4, 2, 45, 1, 10),
  even_forks(5, 3, 2, 25, 20),
  beam_and_tines(4, 2, 55, 3, 40),
  even_forks(6, 3, 3, 35, 10),
  even_forks(6, 2, 3, 55, 20),
]
