// How the player has done under one of their skies, and under any that's the same.
import json { Json }
import ./notation
import ./records { Earned }
import ./rules { Rule }
import ./skies { Sky }
import ./trial { Trial }

// `rules` are the record's, in the notation of ./notation. `mark` is the least bone that any
// challenge has asked for.
pub type Score { rules: Text? = none, pub readonly mark: Int? = none }
  // No mark is ever lost or raised.
  claim every method {
    if old @mark is some(earlier) { @mark is some(mark) and mark <= earlier }
  }

pub Score is Json

pub fn Score.new() -> Score { Score {} }

// The record's rules are tried afresh, so whatever is saved, it only counts for what it does here.
pub fn Score.best(self, sky: Sky) -> Earned? {
  claim if result is some(earned) {
    tried = Trial(sky.puzzle(), earned.rules)
    tried.is_held() and tried.bone_used() == earned.bone
  }

  claim if result is some(earned) {
    @rules is some(saved) and notation.read(saved) == earned.rules
  }

  // No record that does hold the sky is passed over.
  claim if @rules is some(saved) and notation.read(saved) is some(rules) {
    if Trial(sky.puzzle(), rules).is_held() { result is not none }
  }

  rules = try notation.read(try @rules)
  trial = Trial(sky.puzzle(), rules)
  if trial.is_held() { Earned { bone: trial.bone_used(), rules } } else { none }
}

// Keeps these rules if they aren't the `borrowed` ones, and hold the sky on less bone than before.
pub fn Score.note(edit self, sky: Sky, rules: [Rule], borrowed: Text?) {
  spec tried = Trial(sky.puzzle(), rules)
  spec earlier = (old self).best(sky)
  claim if tried.is_held()
      and borrowed != notation.write(rules)
      and (earlier is none or earlier is some(best) and tried.bone_used() < best.bone) {
    @rules == notation.write(rules)
  } else {
    @rules == old @rules
  }

  claim @mark == old @mark

  if borrowed == notation.write(rules) { return }
  trial = Trial(sky.puzzle(), rules)
  if not trial.is_held() { return }
  if @best(sky) is some(best) and best.bone <= trial.bone_used() { return }
  @rules = notation.write(rules)
}

// The sky `from`, whose score is `left`, has been edited into `to`, whose score this is. If only
// the ration changed, the record comes along, unless there's already one that's as low.
pub fn Score.bring_record(edit self, left: Score, from: Sky, to: Sky) {
  spec earlier = (old self).best(to)
  claim if from.stars == to.stars
      and from.ration != to.ration
      and left.best(from) is some(record)
      and left.best(to)?.bone == record.bone
      and (earlier is none or earlier is some(best) and record.bone < best.bone) {
    @best(to) == record
  } else {
    @rules == old @rules
  }

  claim @mark == old @mark

  // No record is lost or made worse, so going back to a ration finds one that's at least as good.
  claim if earlier is some(was) { @best(to) is some(now) and now.bone <= was.bone }

  // No figure appears that the player hasn't earned, or that's over the ration.
  claim if @best(to) is some(now) {
    (now == earlier or now == left.best(from)) and now.bone <= to.ration
  }

  if from.stars != to.stars or from.ration == to.ration { return }
  record = left.best(from) else return

  // Antlers that ran out of bone may grow on under a higher ration, and then the figure is untrue.
  if left.best(to)?.bone != record.bone { return }
  if @best(to) is some(best) and best.bone <= record.bone { return }
  @rules = left.rules
}

pub fn Score.note_mark(edit self, mark: Int) {
  claim @rules == old @rules
  claim @mark == if old @mark is some(earlier) and earlier < mark { earlier } else { mark }

  @mark = min(mark, @mark else mark)
}
