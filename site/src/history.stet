// The rules in the editor, and the steps that Undo and Redo go through.
import extra/undo
import ./model/patterns
import ./model/rules { Rule }
import ./model/skies { Sky }
import ./saved

// A step revises the rules, swaps them whole for others, or edits one of the player's skies.
pub type Step = revision | swap | sky_edit(id: Text, from: Sky, to: Sky)
pub type Direction = back | forward

// The rules as they were after a step. No step led to the first version, so its own is never taken.
data Version { step: Step, rules: List<Rule> }

var current = Version { step: :swap, rules: saved.draft_rules() else patterns.first_rules }
var others = undo.History<Version>.new()

pub live rules = @current.rules
pub live can_undo = @others.can_undo()
pub live can_redo = @others.can_redo()

// Adds a step, which leaves these rules in the editor. A revision or a swap that leaves them as
// they were isn't one.
pub fn record(step: Step, rules_after: [Rule]) {
  if step is :revision | :swap and rules_after == @rules { return }
  @others.record(replace(edit @current, Version { step, rules: rules_after }))
}

// Makes a further change to the rules as part of the latest step.
pub fn amend(rules_after: [Rule]) { @current.rules = rules_after }

// Moves the rules back or forward by one step, if there is one. It returns that step as it's now to
// be taken, so on the way back, a sky's edit is turned round.
pub fn move(direction: Direction) -> Step? {
  match direction {
    :forward => if @others.redo(edit @current) { @current.step } else { none }
    :back => {
      undone = copy @current.step
      if not @others.undo(edit @current) { return none }
      if undone is :sky_edit(id, from, to) { Step.sky_edit(id, to, from) } else { undone }
    }
  }
}
