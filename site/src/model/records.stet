// The player's best antlers for each autumn that they've held.
import json { Json }
import ./autumns { autumns }
import ./notation
import ./rules { Rule }
import ./trial { Trial }

// A record as it's saved. The rules are in the notation of ./notation.
pub data Best { bone: Int, rules: Text }
pub Best is Json

// Rules that hold an autumn's sky, and the bone that they use.
pub data Earned { bone: Int, rules: List<Rule> }

// The key is a position in the list of autumns.
pub type Records { bests: Map<Int, Best> = Map() }
  // No record that holds its sky is ever lost or made worse.
  claim every method {
    every year, earlier in old @bests {
      if earned_by(year, earlier) is some(earned) {
        @bests.get(year) is some(best) and (best == earlier or best.bone < earned.bone)
      }
    }
  }

pub Records is Json

pub fn Records.new() -> Records { Records {} }

pub fn Records.best(self, year: Int) -> Earned? {
  require 0 <= year < autumns.size

  // No star is given for a sky that isn't held, or for less bone than it takes.
  claim if result is some(earned) {
    tried = Trial(autumns[year].puzzle(), earned.rules)
    tried.is_held() and tried.bone_used() == earned.bone
  }

  // Its rules are the player's own.
  claim if result is some(earned) {
    @bests.get(year) is some(saved) and notation.read(saved.rules) == earned.rules
  }

  // No record that does hold its sky is passed over.
  claim if @bests.get(year) is some(saved) and notation.read(saved.rules) is some(rules) {
    if Trial(autumns[year].puzzle(), rules).is_held() {
      result is some(earned) and earned.rules == rules
    }
  }

  earned_by(year, try @bests.get(year))
}

// What's saved may be from a version with other stars, or edited by hand, so it's tried afresh.
fn earned_by(year: Int, saved: Best) -> Earned? {
  rules = try notation.read(saved.rules)
  trial = Trial((try autumns.get(year)).puzzle(), rules)
  if trial.is_held() { Earned { bone: trial.bone_used(), rules } } else { none }
}

// Keeps these rules if they hold that autumn's sky on less bone than any before. It tries them for
// itself, so that no caller can have a record noted that wasn't earned. `borrowed` is the rules of
// someone else's link, if the tab was opened from one.
pub fn Records.note(edit self, year: Int, rules: [Rule], borrowed: Text?) {
  require 0 <= year < autumns.size
  spec tried = Trial(autumns[year].puzzle(), rules)
  spec earlier = (old self).best(year)
  claim if tried.is_held()
      and borrowed != notation.write(rules)
      and (earlier is none or earlier is some(best) and tried.bone_used() < best.bone) {
    @bests.get(year) == Best { bone: tried.bone_used(), rules: notation.write(rules) }
  } else {
    identical(self, old self)
  }

  // Borrowed rules never become a record, or displace one, under any autumn.
  claim if borrowed is some(theirs) {
    every any_year: Int {
      @bests.get(any_year) == (old @bests).get(any_year)
        or @bests.get(any_year) is some(best) and best.rules != theirs
    }
  }

  claim every other: Int {
    other == year or @bests.get(other) == (old @bests).get(other)
  }

  if borrowed == notation.write(rules) { return }
  trial = Trial(autumns[year].puzzle(), rules)
  if not trial.is_held() { return }
  if @best(year) is some(best) and best.bone <= trial.bone_used() { return }
  @bests[year] = Best { bone: trial.bone_used(), rules: notation.write(rules) }
}
