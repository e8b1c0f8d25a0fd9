// The player's best antlers for each autumn that they've held.
import json { Json }
import ./autumns { autumns }
import ./notation
import ./rules { Rule }
import ./trial { Trial }

// The rules are in the notation of ./notation.
pub data Best { bone: Int, rules: Text }
pub Best is Json

// The key is a position in the list of autumns.
pub type Records { pub readonly bests: Map<Int, Best> = Map() }
  // No record is ever lost or made worse.
  claim every method {
    every year, earlier in old @bests {
      @bests.get(year) is some(best) and (best == earlier or best.bone < earlier.bone)
    }
  }

pub Records is Json

pub fn Records.new() -> Records { Records {} }

// Keeps these rules if they hold that autumn's sky on less bone than any before. It tries them for
// itself, so that no caller can have a record noted that wasn't earned.
pub fn Records.note(edit self, year: Int, rules: [Rule]) {
  require 0 <= year < autumns.size
  spec tried = Trial(autumns[year], rules)
  spec earlier = (old @bests).get(year)
  claim if tried.is_held()
      and (earlier is none or earlier is some(best) and tried.bone_used() < best.bone) {
    @bests.get(year) == Best { bone: tried.bone_used(), rules: notation.write(rules) }
  } else {
    identical(self, old self)
  }

  claim every other: Int {
    other == year or @bests.get(other) == (old @bests).get(other)
  }

  trial = Trial(autumns[year], rules)
  if not trial.is_held() { return }
  if @bests.get(year) is some(best) and best.bone <= trial.bone_used() { return }
  @bests[year] = Best { bone: trial.bone_used(), rules: notation.write(rules) }
}
