// Rules and skies that several tests use.
import ./autumns { autumns }
import ./notation
import ./rules { Rule }
import ./skies { Hung, Sky }

// A misspelled rule fails the test.
pub fn parsed(text: Str) -> List<Rule> {
  notation.read(text) else panic("a test's rules are misspelled")
}

// "The fork rules" hold the Crown on 120 with their fork at 31°, which is just thrifty, and on 124
// with it at 32°.
pub fn forks_at(angle: Int) -> Text {
  "if perch then rest, if beam and thinner 4 then thicken, "
    + "if longer 5 and fewer 2 then fork {angle}, seek 10"
}

pub const fork_text: Text = forks_at(31)
pub const fork_rules: List<Rule> = parsed(fork_text)

// These hold the Crown on 86.
pub const thrifty_text = "if perch then rest, if beam and thinner 3 then thicken, "
  + "if longer 5 and fewer 2 then fork 25, seek 5"

// These put the Crown's Haw and Sloe on two tips that almost touch.
pub const crowding_text = "if perch then rest, if beam and thinner 3 then thicken, "
  + "if longer 5 and fewer 2 then fork 56, seek 5"

// These hold the Twins on 36, with both on one tip.
pub const twin_text = "if above 4 then rest, if thinner 3 then thicken, bend_up 3"
pub const twin_rules: List<Rule> = parsed(twin_text)

pub fn hung(name: Str, across: Int, up: Int, weight: Int = 1) -> Hung {
  Hung { name, across, up, weight }
}

// A new sky from the Crown.
pub fn crown() -> Sky { skies.copy_of(autumns[0].puzzle()) }

pub const castor: Hung = hung("Castor", 4, 5, weight: 4)

pub fn twins(pollux_weight: Int = 2) -> Sky {
  Sky("Twins", 60, [castor, hung("Pollux", 6, 5, weight: pollux_weight)]) catch _ {
    panic("the twins keep the limits")
  }
}

// The Twins as a link has them.
pub const written_twins = `["Twins",60,[["Castor",4,5,4],["Pollux",6,5,2]]]`
