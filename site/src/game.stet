// The autumn that's being played, the player's rules, and the trial that follows from them.
import extra/sortable
import ./model/autumns { autumns }
import ./model/patterns
import ./model/revising { Revision }
import ./model/rules { Rule }
import ./model/trial { Trial }
import ./playback
import ./saved

// A position in `autumns`.
pub var year = saved.draft_year() else 0
pub var rules: List<Rule> = saved.draft_rules() else patterns.red_deer.rules

pub live trial = Trial(autumns[@year], @rules)

// The rules carry over from one autumn to the next.
pub fn go_to(chosen: Int) {
  @year = chosen
  after_change()
}

pub fn revise(revision: Revision) {
  revising.revise(edit @rules, revision)
  after_change()
}

pub fn reorder(move: sortable.Move<Int>) {
  move.apply(edit @rules, rule => rule.id)
  after_change()
}

fn after_change() {
  playback.close()
  saved.keep_draft(@year, @rules)
}

// A sky only counts as held once the player has seen the replay's ending.
pub fn note_outcome() {
  if @trial.is_held() { saved.note_held(@year, @rules, @trial.bone_used()) }
}
