// How the player has done under an autumn, or under one of their skies and any that's the same.
import json { Json }
import ./notation
import ./puzzles { Puzzle }
import ./rules { Rule }
import ./skies { Sky }
import ./trial { Trial }

// Rules that hold a sky, and the bone that they use.
pub data Earned { bone: Int, rules: List<Rule> }

// `rules` are the record's, in the notation of ./notation. `mark` is the least bone that any
// challenge has asked for.
pub type Score { pub readonly rules: Text? = none, pub readonly mark: Int? = none }
  // No mark is ever lost or raised.
  claim every method {
    if old @mark is some(earlier) { @mark is some(mark) and mark <= earlier }
  }

// An autumn's record is saved with its bone, which ./records reads and writes.
pub Score is Json { removed = ["bone"] }

pub fn Score.new() -> Score { Score {} }

// What's saved may be from a version with other stars, or edited by hand. So the record's rules are
// tried afresh, and only count for what they do here.
pub fn Score.best(self, puzzle: Puzzle) -> Earned? {
  // No star is given for a sky that isn't held, or for less bone than it takes.
  claim if result is some(earned) {
    tried = Trial(puzzle, earned.rules)
    tried.is_held() and tried.bone_used() == earned.bone
  }

  // Its rules are the player's own.
  claim if result is some(earned) {
    @rules is some(saved) and notation.read(saved) == earned.rules
  }

  // No record that does hold the sky is passed over.
  claim if @rules is some(saved) and notation.read(saved) is some(rules) {
    if Trial(puzzle, rules).is_held() { result is some(earned) and earned.rules == rules }
  }

  rules = try notation.read(try @rules)
  trial = Trial(puzzle, rules)
  if trial.is_held() { Earned { bone: trial.bone_used(), rules } } else { none }
}

// Rules earn the record if they aren't the `borrowed` ones, and hold the sky on less bone than any
// `earlier` record.
pub spec fn is_new_record(
  earlier: Earned?,
  puzzle: Puzzle,
  rules: [Rule],
  borrowed: Text?,
) -> Bool {
  tried = Trial(puzzle, rules)
  tried.is_held()
    and borrowed != notation.write(rules)
    and (earlier is none or earlier is some(best) and tried.bone_used() < best.bone)
}

// This tries the rules for itself, so that no caller can have a record noted that wasn't earned.
pub fn Score.note(edit self, puzzle: Puzzle, rules: [Rule], borrowed: Text?) {
  claim if is_new_record((old self).best(puzzle), puzzle, rules, borrowed) {
    @rules == notation.write(rules)
  } else {
    @rules == old @rules
  }

  claim @mark == old @mark

  if borrowed == notation.write(rules) { return }
  trial = Trial(puzzle, rules)
  if not trial.is_held() { return }
  if @best(puzzle) is some(best) and best.bone <= trial.bone_used() { return }
  @rules = notation.write(rules)
}

// The sky `from`, whose score is `left`, has been edited into `to`, whose score this is. If only
// the ration changed, the record comes along, unless there's already one that's as low.
pub fn Score.bring_record(edit self, left: Score, from: Sky, to: Sky) {
  spec earlier = (old self).best(to.puzzle())
  claim if from.stars == to.stars
      and from.ration != to.ration
      and left.best(from.puzzle()) is some(record)
      and left.best(to.puzzle())?.bone == record.bone
      and (earlier is none or earlier is some(best) and record.bone < best.bone) {
    @best(to.puzzle()) == record
  } else {
    @rules == old @rules
  }

  claim @mark == old @mark

  // No record is lost or made worse, so going back to a ration finds one that's at least as good.
  claim if earlier is some(was) { @best(to.puzzle()) is some(now) and now.bone <= was.bone }

  // No figure appears that the player hasn't earned, or that's over the ration.
  claim if @best(to.puzzle()) is some(now) {
    (now == earlier or now == left.best(from.puzzle())) and now.bone <= to.ration
  }

  if from.stars != to.stars or from.ration == to.ration { return }
  record = left.best(from.puzzle()) else return

  // Antlers that ran out of bone may grow on under a higher ration, and then the figure is untrue.
  if left.best(to.puzzle())?.bone != record.bone { return }
  if @best(to.puzzle()) is some(best) and best.bone <= record.bone { return }
  @rules = left.rules
}

pub fn Score.note_mark(edit self, mark: Int) {
  claim @rules == old @rules
  claim @mark == if old @mark is some(earlier) and earlier < mark { earlier } else { mark }

  @mark = min(mark, @mark else mark)
}
