// Ready-made rules to start from.
import ./notation
import ./rules { Rule }

pub data Pattern { name: Text, rules: List<Rule> }

fn pattern(name: Str, lines: [Str]) -> Pattern {
  Pattern { name, rules: notation.read(lines.join(", ")) else panic("{name} is misspelled") }
}

// A new player starts with these. They reach every star of the first autumn, and then crack.
pub const red_deer = pattern("Red deer", [
  "if perch then rest",
  "if beam and thinner 2 then thicken",
  "if beam and longer 2 then tine_in 40",
  "if beam then bend_in 6",
  "seek 10",
])
