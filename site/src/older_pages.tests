// A player may still meet an older page, in a tab that was left open, in the browser's cache or
// after a rollback. "The earlier page" is commit 0dbbbfe, and "the tidied page" is 2f82154.
import json { Json }
import test_tabs { BrowserTab, open_blank_tab }
import ./helpers { awards, open_with, pick, save_rules, settle }
import ./model/autumns { autumns }
import ./model/notation
import ./model/patterns { answers }
import ./model/samples { fork_text, forks_at }
import ./model/trial { Trial }

with test_tabs

const key = "antlers.records"

// These are the types that those pages read and write, so they mustn't follow the code.
data EarlierBest is Json { bone: Int, rules: Text }
data EarlierRecords is Json { bests: Map<Int, EarlierBest> = Map() }
data TidiedBest { rules: Text? = none, mark: Int? = none }
TidiedBest is Json { removed = ["bone"] }
data TidiedRecords is Json { bests: Map<Int, TidiedBest> = Map() }

// Either page starts with no records if it can't read them all.
fn earlier_records(tab: BrowserTab) -> EarlierRecords {
  json.try_decode<EarlierRecords>(tab.stored(:local, key) else "") else EarlierRecords {}
}

fn tidied_records(tab: BrowserTab) -> TidiedRecords {
  json.try_decode<TidiedRecords>(tab.stored(:local, key) else "") else TidiedRecords {}
}

// The bone on which these rules hold an autumn, which is all that any page goes by.
fn bone_for(year: Int, rules: Text?) -> Int? {
  trial = Trial(autumns[year].puzzle(), try notation.read(try rules))
  if trial.is_held() { trial.bone_used() } else { none }
}

type Older = earlier | tidied

// The year and bone of each record that the page would show.
fn Older.shows(self, tab: BrowserTab) -> List<(Int, Int)> {
  var shown = List<(Int, Int)>()
  for year in 0..autumns.size {
    rules = match self {
      :earlier => earlier_records(tab).bests.get(year)?.rules
      :tidied => tidied_records(tab).bests.get(year)?.rules
    }

    if bone_for(year, rules) is some(bone) { shown.push((year, bone)) }
  }

  shown
}

// Saves what the page would, once it had watched these rules hold an autumn.
fn Older.hold(self, tab: BrowserTab, year: Int, rules: Text) {
  bone = bone_for(year, rules) else panic("those rules don't hold that autumn")
  if @shows(tab).any(best => best.0 == year and best.1 <= bone) { return }
  match self {
    :earlier => {
      var records = earlier_records(tab)
      records.bests[year] = EarlierBest { bone, rules }
      tab.store(:local, key, json.encode(records))
    }
    :tidied => {
      var records = tidied_records(tab)
      records.bests[year] = TidiedBest { rules }
      tab.store(:local, key, json.encode(records))
    }
  }
}

fn answer_for(year: Int) -> Text { notation.write(answers[year]) }

fn answer(tab: BrowserTab, autumn: Str) {
  tab.click(autumn)
  pick(tab, "Show me an answer")
  settle(tab)
}

test "taking turns with the earlier page keeps every record, whether or not this one is reloaded" {
  set_time_limit(2m)
  tab = open_blank_tab()
  Older.earlier.hold(tab, 0, fork_text)
  tab.visit("/")
  answer(tab, "Geese")
  expect Older.earlier.shows(tab) == [(0, 120), (1, 154)]
  Older.earlier.hold(tab, 2, answer_for(2))
  if each(true, false) { tab.reload() }
  expect awards(tab) == ["held thriftily on 120", "held on 154", "held on 170"]
  tab.click("Crown held thriftily on 120")
  pick(tab, "My best for this autumn")
  expect tab.value("Rule 3, move, amount") == "31"
}

test "both older pages can read what the tidied page saved, once this one has added a record" {
  set_time_limit(2m)
  tab = open_blank_tab()
  Older.tidied.hold(tab, 0, fork_text)
  Older.tidied.hold(tab, 1, answer_for(1))
  tab.visit("/")
  expect awards(tab) == ["held thriftily on 120", "held on 154"]
  answer(tab, "Ladle")
  for older in Older.all { expect older.shows(tab) == [(0, 120), (1, 154), (2, 170)] }
}

test "a hand-edited figure earns no gold star, and doesn't block a real one on either page" {
  set_time_limit(2m)
  tab = open_with(key, json.fill(`{"bests":[[0,{"bone":2,"rules":?}]]}`, forks_at(32)))
  expect awards(tab) == ["held on 124"]
  save_rules(tab, fork_text)
  tab.reload()
  settle(tab)
  expect awards(tab) == ["held thriftily on 120"] and Older.earlier.shows(tab) == [(0, 120)]
}

test "records that don't count hide no others, here or on the earlier page" {
  set_time_limit(2m)
  tab = open_with(
    key,
    json.fill(
      `{"bests":[[0,{"rules":?}],[3,{"rules":"extend"}],[4,{"rules":"wobble"}]]}`,
      fork_text,
    ),
  )
  expect awards(tab) == ["held thriftily on 120"]
  answer(tab, "Geese")
  expect Older.earlier.shows(tab) == [(0, 120), (1, 154)]
}
