// The player's scores under the seven autumns. ./scores has the rule for earning a record.
import json { Json }
import ./autumns { autumns }
import ./notation
import ./rules { Rule }
import ./scores { Earned, Score, is_new_record }
import ./trial { Trial }

// Each key is a position in the list of autumns. `figures` has the bone that's saved with each
// record. Nothing goes by it, but a player may still meet an earlier page that reads no records
// unless they all have one, and then saves over them.
pub type Records { bests: Map<Int, Score> = Map(), figures: Map<Int, Int> = Map() }
  // Any change leaves every record with a figure.
  claim every method {
    identical(self, old self) or every year, _ in @bests { @figures.has(year) }
  }
  // No record that holds its sky is ever lost or made worse.
  claim every method {
    every year, earlier in old @bests {
      if autumns.get(year) is some(autumn) and earlier.best(autumn.puzzle()) is some(earned) {
        @bests.get(year) is some(now)
          and (now == earlier or any rules: List<Rule> {
            tried = Trial(autumn.puzzle(), rules)
            now.rules == notation.write(rules)
              and tried.is_held()
              and tried.bone_used() < earned.bone
          })
      }
    }
  }

// The page saves these by `write`, and not by this line, which leaves out the figures.
pub Records is Json {
  is_saved = true
  skip figures
}

pub fn Records.new() -> Records { Records {} }

fn Records.score(self, year: Int) -> Score { @bests.get(year) else Score() }

pub fn Records.best(self, year: Int) -> Earned? {
  require 0 <= year < autumns.size
  claim result
    == if @bests.get(year) is some(saved) { saved.best(autumns[year].puzzle()) } else { none }

  @score(year).best(autumns[year].puzzle())
}

pub fn Records.note(edit self, year: Int, rules: [Rule], borrowed: Text?) {
  require 0 <= year < autumns.size
  claim if is_new_record((old self).best(year), autumns[year].puzzle(), rules, borrowed) {
    @bests.get(year) is some(now) and now.rules == notation.write(rules)
  } else {
    identical(self, old self)
  }

  // Borrowed rules never become a record, or displace one, under any autumn.
  claim if borrowed is some(theirs) {
    every any_year: Int {
      @bests.get(any_year) == (old @bests).get(any_year)
        or @bests.get(any_year) is some(best) and best.rules != theirs
    }
  }

  claim every other: Int {
    other == year or @bests.get(other) == (old @bests).get(other)
  }

  var score = @score(year)
  score.note(autumns[year].puzzle(), rules, borrowed)
  if score == @score(year) { return }
  @bests[year] = score
  @figures = figures_for(@bests)
}

// A record that doesn't count gets 0. It's still kept, since it may hold another version's stars.
fn figures_for(bests: Map<Int, Score>) -> Map<Int, Int> {
  claim every year, _ in bests { result.has(year) }

  var figures = Map<Int, Int>()
  for year, score in bests {
    earned = if autumns.get(year) is some(autumn) { score.best(autumn.puzzle()) } else { none }
    figures[year] = earned?.bone else 0
  }

  figures
}

// Once another version of the page has saved, a tab that was left open can only save if it would
// write back exactly the text that it finds. So these fields keep their order, and `write` gives
// just the figures that `read` found, until a record is set.
data WrittenBest is Json { bone: Int?, rules: Text }
data Written { bests: Map<Int, WrittenBest> }
Written is Json { is_saved = true }

pub fn Records.write(self) -> Text {
  // The text has each record's rules and figure, and no other record.
  claim any written: Written {
    json.spells(result, written)
      and (every year: Int { written.bests.get(year)?.rules == @bests.get(year)?.rules })
      and every year, best in written.bests { best.bone == @figures.get(year) }
  }

  var written = Written { bests: Map() }
  for year, score in @bests {
    invariant every other: Int {
      written.bests.get(other)?.rules
        == if _rest.has(other) { none } else { @bests.get(other)?.rules }
    }

    invariant every other, best in written.bests { best.bone == @figures.get(other) }

    rules = score.rules else continue
    written.bests[year] = WrittenBest { bone: @figures.get(year), rules }
  }

  json.encode(written)
}

data Unread is Json { bests: List<json.RawJson> = [] }

// Each record is read by itself, so that a damaged one hides no other. It's read as a Records,
// which is the type that saved/ checks, and which passes over a figure of any kind.
pub fn Records.read(text: Str) -> Records? {
  saved = try json.try_decode<Unread>(text)
  var records = Records()
  for entry in saved.bests {
    alone = json.try_decode<Records>(`{"bests":[` + entry.text() + "]}") else continue
    for year, score in alone.bests { records.bests[year] = score }
    if json.try_decode<(Int, WrittenBest)>(entry.text()) is some((year, best)) {
      if best.bone is some(bone) { records.figures[year] = bone }
    }
  }

  records
}
