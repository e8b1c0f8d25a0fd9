// All that the player can change: which sky is on show, their own skies, and their rules. Each
// change ends in `after_change`, which saves it.
import extra/sortable
import widgets/toasts
import ./borrowing
import ./complaints
import ./game
import ./history { Direction, Step }
import ./links
import ./model/hanging { Edit }
import ./model/revising { Revision }
import ./model/rules { Rule }
import ./model/skies { Sky }
import ./my_skies
import ./playback
import ./saved

// The slider that made the latest change, if one did.
var last_slider: Text? = none

// The rules carry over from one autumn to the next.
pub fn go_to_autumn(year: Int) {
  game.show_autumn(year)
  after_sky_change()
}

pub fn go_to_sky(id: Text) {
  game.show_sky(id)
  after_sky_change()
}

pub fn start_sky() { go_to_sky(my_skies.add(skies.copy_of(game.puzzle))) }

pub fn delete_sky(id: Text) {
  my_skies.delete(id)
  if game.sky_id == id { go_to_autumn(game.year) }
}

pub fn edit_sky(wanted: Edit) {
  id = copy game.sky_id else return
  from = my_skies.get(id) else return
  to = attempt(from, wanted) else return
  if to == from { return }
  my_skies.rehang(id, to)
  history.record(:sky_edit(id, from, to), copy game.rules)
  after_sky_change()
}

// The sky as an edit would leave it. If that's refused, the player is told why.
pub fn attempt(from: Sky, wanted: Edit) -> Sky? {
  complaints.clear()
  hanging.edited(from, wanted) catch refusal {
    complaints.show(refusal.why())
    return none
  }
}

pub fn revise(revision: Revision) { change_rules(:revision, revised(revision)) }

// `slider` names the control. A run of changes to the same one is undone as one step.
pub fn slide(slider: Str, revision: Revision) {
  if @last_slider == slider {
    before = copy game.rules
    history.amend(revised(revision))
    after_change(before, is_swap: false)
  } else {
    revise(revision)
  }

  @last_slider = slider
}

fn revised(revision: Revision) -> List<Rule> {
  var changed = copy game.rules
  revising.revise(edit changed, revision)
  changed
}

pub fn reorder(move: sortable.Move<Int>) {
  var changed = copy game.rules
  move.apply(edit changed, rule => rule.id)
  change_rules(:revision, changed)
}

pub fn adopt(pattern: [Rule]) { change_rules(:swap, pattern) }

fn change_rules(step: Step, changed: [Rule]) {
  before = copy game.rules
  history.record(step, changed)
  after_change(before, is_swap: step == :swap)
}

pub fn undo() { retake_step(:back) }
pub fn redo() { retake_step(:forward) }

fn retake_step(direction: Direction) {
  before = copy game.rules
  step = history.move(direction) else return
  if step is :sky_edit(id, from, to) {
    // The edits to a sky that's been deleted are passed over.
    if my_skies.get(id) is none { return retake_step(direction) }
    retrace(id, from, to)
  }

  after_change(before, is_swap: step == :swap)
}

// Shows a sky and takes it from one version to another, unless that would lose another tab's work.
fn retrace(id: Text, from: Sky, to: Sky) {
  game.show_sky(id)
  if my_skies.get(id) == from {
    my_skies.rehang(id, to)
  } else {
    toasts.show("Another tab has changed this sky, so it stays as it is.", kind: :warning)
  }
}

// A sky was chosen or edited, and the rules are as they were.
fn after_sky_change() { after_change(copy game.rules, is_swap: false) }

// `rules_before` are those that this tab was showing, and `is_swap` says if they were replaced
// whole.
fn after_change(rules_before: [Rule], is_swap: Bool) {
  @last_slider = none
  complaints.clear()
  playback.close()
  links.clear_address()
  my_skies.keep_shown(game.sky_id)
  if saved.keep_draft(game.year, rules_before, game.rules, is_swap, copy borrowing.borrowed) {
    toasts.show("Your other rules are now under Patterns.")
  }
}
