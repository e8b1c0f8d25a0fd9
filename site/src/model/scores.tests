import ./hanging { edited }
import ./patterns { answers, first_rules }
import ./skies { crown }

// These hold the Crown on 120.
pub const fork_text = "if perch then rest, if beam and thinner 4 then thicken, "
  + "if longer 5 and fewer 2 then fork 31, seek 10"

pub const fork_rules: List<Rule> = notation.read(fork_text) else []

test "only my own rules that hold the sky on less bone replace a record" {
  var score = Score()
  score.note(crown(), first_rules, none)
  score.note(crown(), fork_rules, fork_text)
  expect score == Score()
  score.note(crown(), answers[0], fork_text)
  expect score.best(crown())?.bone == 194
  for rules in [fork_rules, answers[0]] { score.note(crown(), rules, none) }
  expect score.best(crown()) == Earned { bone: 120, rules: fork_rules }
}

test "a saved record that doesn't hold its sky counts for nothing, and blocks none that does" {
  var score = Score { rules: each("fly", "rest") }
  expect score.best(crown()) is none
  score.note(crown(), fork_rules, none)
  expect score.best(crown())?.bone == 120
  expect score.best(edited(crown(), :reweigh_star(5, 9))) is none
}
