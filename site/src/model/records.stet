// The player's best antlers for each autumn that they've held.
import json { Json }

// The rules are in the notation of ./notation.
pub data Best { bone: Int, rules: Text }
pub Best is Json

// The key is a position in the list of autumns.
pub data Records { bests: Map<Int, Best> = Map() }
pub Records is Json

// Keeps antlers that held a sky, if they used less bone than any before.
pub fn Records.note(edit self, year: Int, held: Best) {
  claim @bests.get(year) is some(best) and best.bone <= held.bone
  claim @bests.get(year) == held or @bests.get(year) == (old @bests).get(year)

  // No record is ever lost or made worse.
  claim every other, earlier in old @bests {
    @bests.get(other) is some(best)
      and (best == earlier or other == year and best.bone < earlier.bone)
  }

  if @bests.get(year) is some(best) and best.bone <= held.bone { return }
  @bests[year] = held
}
