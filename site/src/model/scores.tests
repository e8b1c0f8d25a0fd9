import ./hanging { edited }
import ./patterns { answers, first_rules }
import ./plain_growth { lively_rules }
import ./samples { crown, fork_rules, fork_text }

test "only my own rules that hold the sky on less bone replace a record" {
  var score = Score()
  score.note(crown().puzzle(), first_rules, none)
  score.note(crown().puzzle(), fork_rules, fork_text)
  expect score == Score()
  score.note(crown().puzzle(), answers[0], fork_text)
  expect score.best(crown().puzzle())?.bone == 194
  for rules in [fork_rules, answers[0]] { score.note(crown().puzzle(), rules, none) }
  expect score.best(crown().puzzle()) == Earned { bone: 120, rules: fork_rules }
}

test "a saved record that doesn't hold its sky counts for nothing, and blocks none that does" {
  var score = Score { rules: each("fly", "rest") }
  expect score.best(crown().puzzle()) is none
  score.note(crown().puzzle(), fork_rules, none)
  expect score.best(crown().puzzle())?.bone == 120
  expect score.best(edited(crown(), :reweigh_star(5, 9)).puzzle()) is none
}

fn crown_on(ration: Int) -> Sky {
  edited(crown(), :set_ration(ration)) catch _ { panic("that ration is within the limits") }
}

fn held(rules: [Rule], ration: Int) -> Score {
  var score = Score()
  score.note(crown_on(ration).puzzle(), rules, none)
  score
}

// The record under `to` once the Crown, held by the fork rules on this ration, is edited into it.
fn brought(ration: Int, to: Sky) -> Earned? {
  var score = Score()
  score.bring_record(held(fork_rules, ration), crown_on(ration), to)
  score.best(to.puzzle())
}

test "a record comes along to every ration that's no less than its figure" {
  for from in [120, 200] {
    for ration in [20, 119, 120, 121, 150, 400] {
      if ration == from { continue }
      expect brought(from, crown_on(ration))
        == if ration < 120 { none } else { Earned { bone: 120, rules: fork_rules } }
    }
  }
}

test "a record that was cut short by its ration stays behind, since its figure wouldn't hold" {
  expect held(fork_rules, 119).best(crown_on(119).puzzle())?.bone == 119
  expect Trial(crown_on(150).puzzle(), fork_rules).bone_used() == 120
  expect brought(119, crown_on(each(118, 120, 150))) is none
}

test "no other edit brings a record, even if its rules would hold the new sky" {
  lighter = edited(crown_on(each(200, 150)), :reweigh_star(5, 1))
  expect held(fork_rules, 200).best(lighter.puzzle())?.bone == 120 and brought(200, lighter) is none
}

test "of two records the lower stays, and each ration keeps its own mark" {
  (there, coming) = each((answers[0], fork_rules), (fork_rules, answers[0]))
  var score = held(there, 300), left = held(coming, 200)
  score.note_mark(130)
  left.note_mark(110)
  score.bring_record(left, crown_on(200), crown_on(300))
  expect score.best(crown_on(300).puzzle()) == Earned { bone: 120, rules: fork_rules }
    and score.mark == 130
}

// So a record that left some bone over never stays behind.
test "antlers that stop with bone to spare grow the same on any ration that covers them" (
  seed: Int,
  spare: u8,
) {
  for rules in [lively_rules(seed), fork_rules[..1] + lively_rules(seed)] {
    first = Trial(crown_on(400).puzzle(), rules)
    if first.bone_used() == 400 { continue }
    for ration in [first.bone_used(), first.bone_used() + spare] {
      again = Trial(Puzzle { ..first.puzzle, ration }, rules)
      expect again.branches() == first.branches() and again.is_held() == first.is_held()
    }
  }
}
