// The autumn that's being played, the player's rules, and the trial that follows from them.
import extra/sortable
import extra/undo
import widgets/toasts
import ./links
import ./model/autumns { autumns }
import ./model/patterns
import ./model/revising { Revision }
import ./model/rules { Rule }
import ./model/trial { Trial }
import ./playback
import ./saved

// A position in `autumns`.
pub var year = saved.draft_year() else 0
pub var rules: List<Rule> = saved.draft_rules() else patterns.first_rules
pub var history = undo.History<List<Rule>>.new()
var last_slider: Text? = none

pub live trial = Trial(autumns[@year], @rules)
pub live is_borrowed = saved.is_borrowed(@rules)

// A link's rules aren't saved until the player changes them, and Undo goes back to their own.
task open_link {
  if links.from_address() is some(shared) {
    @year = shared.year
    if saved.draft_rules() != shared.rules { saved.borrow(shared.rules) }
    if shared.rules != @rules { @history.record(replace(edit @rules, shared.rules)) }
  } else if links.is_in_address() {
    toasts.show("That link is damaged, so here are your own rules.", kind: :warning)
  }
}

// The rules carry over from one autumn to the next.
pub fn go_to(chosen: Int) {
  @year = chosen
  after_change(@rules)
}

pub fn revise(revision: Revision) { change(rules => revising.revise(edit rules, revision)) }

// `slider` names the control. A run of changes to the same one is undone as one step.
pub fn slide(slider: Str, revision: Revision) {
  if @last_slider == slider {
    before = copy @rules
    revising.revise(edit @rules, revision)
    after_change(before)
  } else {
    revise(revision)
  }

  @last_slider = slider
}

pub fn reorder(move: sortable.Move<Int>) {
  change(rules => move.apply(edit rules, rule => rule.id))
}

pub fn adopt(pattern: [Rule]) { change(rules => rules = pattern) }

fn change(make_change: fn(edit List<Rule>)) {
  before = copy @rules
  @history.change(edit @rules, make_change)
  after_change(before)
}

pub fn undo_change() {
  before = copy @rules
  if @history.undo(edit @rules) { after_change(before) }
}

pub fn redo_change() {
  before = copy @rules
  if @history.redo(edit @rules) { after_change(before) }
}

// `before` is the rules that this tab was showing.
fn after_change(before: [Rule]) {
  @last_slider = none
  playback.close()
  links.clear_address()
  if saved.keep_draft(@year, before, @rules, false) {
    toasts.show("Your other rules are now under Patterns.")
  }
}

// A sky only counts as held once the player has seen the replay's ending.
pub fn note_outcome() {
  if @trial.is_held() { saved.note_held(@year, @rules) }
}
