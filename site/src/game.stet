// The sky that's being played, the player's rules, and the trial that follows from them.
import extra/sortable
import extra/undo
import widgets/toasts
import ./borrowing
import ./links
import ./model/autumns { autumns }
import ./model/hanging { Edit }
import ./model/patterns
import ./model/revising { Revision }
import ./model/rules { Rule }
import ./model/skies { Sky }
import ./model/trial { Trial }
import ./my_skies
import ./playback
import ./saved

// The rules as Undo remembers them. `swaps` counts the times that they've been replaced whole, so a
// step between two versions is an edit exactly if they agree on it. If the step that led to this
// version edited a sky instead, `sky_step` has it.
pub data Version { rules: List<Rule>, swaps: Int = 0, sky_step: SkyStep? = none }
pub data SkyStep { id: Text, from: Sky, to: Sky }

// A position in `autumns`.
pub var year = saved.draft_year() else 0

// One of the player's skies, which is shown in place of the autumn for as long as it exists.
pub var sky_id = my_skies.last_shown()

// That sky as it would be, while one of its stars is being dragged.
var preview: Sky? = none
var version = Version { rules: saved.draft_rules() else patterns.first_rules }
pub var history = undo.History<Version>.new()
var last_slider: Text? = none

// Why the latest edit to a sky changed nothing. It isn't a toast, since those cover the stars.
pub var complaint: Text? = none

pub live rules = @version.rules
pub live saved_sky: Sky? = if @sky_id is some(id) { my_skies.get(id) } else { none }
pub live sky: Sky? = if @preview is some(dragged) { dragged } else { @saved_sky }

live puzzle = match @sky {
  some(mine) => mine.puzzle(mark: my_skies.score(mine).mark)
  none => autumns[@year].puzzle()
}

pub live trial = Trial(@puzzle, @rules)

pub fn show_autumn(chosen: Int) { (@year, @sky_id) = (chosen, none) }
pub fn show_sky(id: Text) { @sky_id = id }

// The rules carry over from one autumn to the next.
pub fn go_to(chosen: Int) {
  show_autumn(chosen)
  after_change(@version)
}

pub fn go_to_sky(id: Text) {
  show_sky(id)
  after_change(@version)
}

pub fn start_sky() { go_to_sky(my_skies.add(skies.copy_of(@puzzle))) }

pub fn delete_sky(id: Text) {
  my_skies.delete(id)
  if @sky_id == id { go_to(@year) }
}

pub fn edit_sky(wanted: Edit) {
  id = copy @sky_id else return
  from = my_skies.get(id) else return
  to = attempt(from, wanted) else return
  if to == from { return }
  before = copy @version
  my_skies.rehang(id, to)
  @history.record(before)
  @version.sky_step = SkyStep { id, from, to }
  after_change(before)
}

// Shows what an edit would do, without making it. If it's refused, the last one stays on show.
pub fn preview_edit(wanted: Edit) {
  from = copy @saved_sky else return
  @preview = attempt(from, wanted) else return
}

pub fn end_preview() { @preview = none }

fn attempt(from: Sky, wanted: Edit) -> Sky? {
  @complaint = none
  hanging.edited(from, wanted) catch refusal {
    explain(refusal.why())
    return none
  }
}

pub action explain(why: Text) {
  restart if running

  @complaint = why
  await sleep(6s)
  @complaint = none
}

// A drag changes the sky on show before any edit is made, and so may another tab.
task close_stale_replay {
  restart on @sky

  playback.close()
}

pub fn revise(revision: Revision) { change(rules => revising.revise(edit rules, revision)) }

// `slider` names the control. A run of changes to the same one is undone as one step.
pub fn slide(slider: Str, revision: Revision) {
  if @last_slider == slider {
    before = copy @version
    revising.revise(edit @version.rules, revision)
    after_change(before)
  } else {
    revise(revision)
  }

  @last_slider = slider
}

pub fn reorder(move: sortable.Move<Int>) {
  change(rules => move.apply(edit rules, rule => rule.id))
}

pub fn adopt(pattern: [Rule]) {
  before = copy @version
  swap_in(pattern)
  after_change(before)
}

pub fn swap_in(others: [Rule]) {
  if others == @rules { return }
  next = Version { rules: others, swaps: @version.swaps + 1 }
  @history.record(replace(edit @version, next))
}

fn change(make_change: fn(edit List<Rule>)) {
  before = copy @version
  @history.change(edit @version, it => {
    make_change(edit it.rules)
    if it.rules != before.rules { it.sky_step = none }
  })

  after_change(before)
}

pub fn undo_change() {
  before = copy @version
  if not @history.undo(edit @version) { return }
  if before.sky_step is some(step) {
    if my_skies.get(step.id) is none { return undo_change() }
    retrace(step.id, step.to, step.from)
  }

  after_change(before)
}

pub fn redo_change() {
  before = copy @version
  if not @history.redo(edit @version) { return }
  if copy @version.sky_step is some(step) {
    if my_skies.get(step.id) is none { return redo_change() }
    retrace(step.id, step.from, step.to)
  }

  after_change(before)
}

// Shows a sky and takes it from one version to another, unless that would lose another tab's work.
fn retrace(id: Text, from: Sky, to: Sky) {
  @sky_id = id
  if my_skies.get(id) == from {
    my_skies.rehang(id, to)
  } else {
    toasts.show("Another tab has changed this sky, so it stays as it is.", kind: :warning)
  }
}

// `before` is what this tab was showing.
fn after_change(before: Version) {
  @last_slider = none
  @complaint = none
  playback.close()
  links.clear_address()
  my_skies.keep_shown(@sky_id)
  is_swap = before.swaps != @version.swaps
  if saved.keep_draft(@year, before.rules, @rules, is_swap, copy borrowing.borrowed) {
    toasts.show("Your other rules are now under Patterns.")
  }
}
