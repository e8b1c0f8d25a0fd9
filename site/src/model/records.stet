// The player's scores under the seven autumns. ./scores has the rule for earning a record.
import json { Json }
import ./autumns { autumns }
import ./notation
import ./rules { Rule }
import ./scores { Earned, Score, is_new_record }
import ./trial { Trial }

// The key is a position in the list of autumns.
pub type Records { bests: Map<Int, Score> = Map() }
  // No record that holds its sky is ever lost or made worse.
  claim every method {
    every year, earlier in old @bests {
      if autumns.get(year) is some(autumn) and earlier.best(autumn.puzzle()) is some(earned) {
        @bests.get(year) is some(now)
          and (now == earlier or any rules: List<Rule> {
            tried = Trial(autumn.puzzle(), rules)
            now.rules == notation.write(rules)
              and tried.is_held()
              and tried.bone_used() < earned.bone
          })
      }
    }
  }

pub Records is Json

pub fn Records.new() -> Records { Records {} }

fn Records.score(self, year: Int) -> Score { @bests.get(year) else Score() }

pub fn Records.best(self, year: Int) -> Earned? {
  require 0 <= year < autumns.size
  claim result
    == if @bests.get(year) is some(saved) { saved.best(autumns[year].puzzle()) } else { none }

  @score(year).best(autumns[year].puzzle())
}

pub fn Records.note(edit self, year: Int, rules: [Rule], borrowed: Text?) {
  require 0 <= year < autumns.size
  claim if is_new_record((old self).best(year), autumns[year].puzzle(), rules, borrowed) {
    @bests.get(year) is some(now) and now.rules == notation.write(rules)
  } else {
    identical(self, old self)
  }

  // Borrowed rules never become a record, or displace one, under any autumn.
  claim if borrowed is some(theirs) {
    every any_year: Int {
      @bests.get(any_year) == (old @bests).get(any_year)
        or @bests.get(any_year) is some(best) and best.rules != theirs
    }
  }

  claim every other: Int {
    other == year or @bests.get(other) == (old @bests).get(other)
  }

  var score = @score(year)
  score.note(autumns[year].puzzle(), rules, borrowed)
  if score != @score(year) { @bests[year] = score }
}
