// The player's rules, and the trial that follows from them.
import extra/sortable
import ./model/autumns { autumns }
import ./model/patterns
import ./model/revising { Revision }
import ./model/rules { Rule }
import ./model/trial { Trial }
import ./playback

// A position in `autumns`.
pub var year = 0
pub var rules: List<Rule> = patterns.red_deer.rules

pub live trial = Trial(autumns[@year], @rules)

// The rules carry over, as the stag's would.
pub fn go_to(year_chosen: Int) {
  @year = year_chosen
  playback.close()
}

pub fn revise(revision: Revision) {
  revising.revise(edit @rules, revision)
  playback.close()
}

pub fn reorder(move: sortable.Move<Int>) {
  move.apply(edit @rules, rule => rule.id)
  playback.close()
}
