// The player's rules, and the trial that follows from them.
import ./model/autumns { autumns }
import ./model/notation
import ./model/rules { Rule }
import ./model/trial { Trial }

pub var rules: List<Rule> = notation.read(
  "if perch then rest, if beam and thinner 2 then thicken, if beam and longer 2 then tine_in 40, if beam then bend_in 6, seek 10"
) else []

pub live trial = Trial(autumns[0], @rules)
