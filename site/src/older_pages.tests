// A player may still meet an older page, in a tab that was left open, in the browser's cache or
// after a rollback. "The earlier page" is commit 0dbbbfe, and "the tidied page" is 2f82154.
import json { Json }
import random
import test_tabs { BrowserTab, css, open_blank_tab }
import ./helpers {
  awards, crown_link, link_to, open_with, open_with_rules, pick, save_rules, settle,
}
import ./model/autumns { autumns }
import ./model/notation
import ./model/patterns { answers }
import ./model/records { Records }
import ./model/samples { fork_text, forks_at, thrifty_text }
import ./model/trial { Trial }

with test_tabs

const key = "antlers.records"

// These are the types that those pages read and write, so they mustn't follow the code.
data EarlierBest is Json { bone: Int, rules: Text }
data EarlierRecords is Json { bests: Map<Int, EarlierBest> = Map() }
data TidiedBest { rules: Text? = none, mark: Int? = none }
TidiedBest is Json { removed = ["bone"] }
data TidiedRecords is Json { bests: Map<Int, TidiedBest> = Map() }

// Either page starts with no records if it can't read them all.
fn earlier_records(tab: BrowserTab) -> EarlierRecords {
  json.try_decode<EarlierRecords>(tab.stored(:local, key) else "") else EarlierRecords {}
}

fn tidied_records(tab: BrowserTab) -> TidiedRecords {
  json.try_decode<TidiedRecords>(tab.stored(:local, key) else "") else TidiedRecords {}
}

// The bone on which these rules hold an autumn, which is all that any page goes by.
fn bone_for(year: Int, rules: Text?) -> Int? {
  trial = Trial(autumns[year].puzzle(), try notation.read(try rules))
  if trial.is_held() { trial.bone_used() } else { none }
}

type Older = earlier | tidied

// The year and bone of each record that the page would show.
fn Older.shows(self, tab: BrowserTab) -> List<(Int, Int)> {
  var shown = List<(Int, Int)>()
  for year in 0..autumns.size {
    rules = match self {
      :earlier => earlier_records(tab).bests.get(year)?.rules
      :tidied => tidied_records(tab).bests.get(year)?.rules
    }

    if bone_for(year, rules) is some(bone) { shown.push((year, bone)) }
  }

  shown
}

// Saves what the page would, once it had watched these rules hold an autumn.
fn Older.hold(self, tab: BrowserTab, year: Int, rules: Text) {
  bone = bone_for(year, rules) else panic("those rules don't hold that autumn")
  if @shows(tab).any(best => best.0 == year and best.1 <= bone) { return }
  match self {
    :earlier => {
      var saved = earlier_records(tab)
      saved.bests[year] = EarlierBest { bone, rules }
      tab.store(:local, key, json.encode(saved))
    }
    :tidied => {
      var saved = tidied_records(tab)
      saved.bests[year] = TidiedBest { rules }
      tab.store(:local, key, json.encode(saved))
    }
  }
}

fn answer_for(year: Int) -> Text { notation.write(answers[year]) }

fn answer(tab: BrowserTab, autumn: Str) {
  tab.click(autumn)
  pick(tab, "Show me an answer")
  settle(tab)
}

test "taking turns with the earlier page keeps every record, whether or not this one is reloaded" {
  set_time_limit(2m)
  tab = open_blank_tab()
  Older.earlier.hold(tab, 0, fork_text)
  tab.visit("/")
  answer(tab, "Geese")
  expect Older.earlier.shows(tab) == [(0, 120), (1, 154)]
  Older.earlier.hold(tab, 2, answer_for(2))
  if each(true, false) { tab.reload() }
  expect awards(tab) == ["held thriftily on 120", "held on 154", "held on 170"]
  tab.click("Crown held thriftily on 120")
  pick(tab, "My best for this autumn")
  expect tab.value("Rule 3, move, amount") == "31"
}

test "both older pages can read what the tidied page saved, once this one has added a record" {
  set_time_limit(2m)
  tab = open_blank_tab()
  Older.tidied.hold(tab, 0, fork_text)
  Older.tidied.hold(tab, 1, answer_for(1))
  tab.visit("/")
  expect awards(tab) == ["held thriftily on 120", "held on 154"]
  answer(tab, "Ladle")
  for older in Older.all { expect older.shows(tab) == [(0, 120), (1, 154), (2, 170)] }
}

test "a hand-edited figure earns no gold star, and doesn't block a real one on either page" {
  set_time_limit(2m)
  tab = open_with(key, json.fill(`{"bests":[[0,{"bone":2,"rules":?}]]}`, forks_at(32)))
  expect awards(tab) == ["held on 124"]
  save_rules(tab, fork_text)
  tab.reload()
  settle(tab)
  expect awards(tab) == ["held thriftily on 120"] and Older.earlier.shows(tab) == [(0, 120)]
}

test "records that don't count hide no others, here or on the earlier page" {
  set_time_limit(2m)
  tab = open_with(
    key,
    json.fill(
      `{"bests":[[0,{"rules":?}],[3,{"rules":"extend"}],[4,{"rules":"wobble"}]]}`,
      fork_text,
    ),
  )
  expect awards(tab) == ["held thriftily on 120"]
  answer(tab, "Geese")
  expect Older.earlier.shows(tab) == [(0, 120), (1, 154)]
}

test "a record that's been damaged in any part hides no other, here or on the older pages" {
  set_time_limit(2m)
  damaged = each(`[3,{"rules":5}]`, `[3,null]`, `["Anvil",{"rules":"rest"}]`, "[3]", "3")
  crown = json.fill(`[0,{"rules":?}]`, fork_text)
  tab = open_with(key, `{"bests":[` + "{damaged},{crown}]}")
  expect awards(tab) == ["held thriftily on 120"]
  answer(tab, "Geese")
  for older in Older.all { expect older.shows(tab) == [(0, 120), (1, 154)] }
}

// Rules that hold an autumn, and the bone that they use.
data Feat { year: Int, rules: Text, bone: Int }

const feats: List<Feat> = [
  Feat { year: 0, rules: answer_for(0), bone: 194 },
  Feat { year: 0, rules: forks_at(32), bone: 124 },
  Feat { year: 0, rules: fork_text, bone: 120 },
  Feat { year: 0, rules: thrifty_text, bone: 86 },
  Feat { year: 1, rules: answer_for(1), bone: 154 },
  Feat { year: 2, rules: answer_for(2), bone: 170 },
]

// None of these counts, though the tidied page can read them all.
const idle_records: List<Text> = [
  `[0,{"bone":2,"rules":"extend"}]`,
  `[1,{"rules":"wobble"}]`,
  `[2,{}]`,
  `[3,{"bone":"few","rules":null,"mark":9}]`,
  `[7,{"rules":"rest"}]`,
  `[-1,{"bone":2.5,"rules":"rest"}]`,
]

test "through any turns on the three pages, each shows the least bone that I've held an autumn on" {
  set_time_limit(4m)
  var rng = random.new(each(1, 2, 3, 4))
  tab = open_with(key, `{"bests":[` + idle_records.filter(_ => rng.below(3) > 0).join(",") + "]}")
  var least = Map<Int, Int>()

  // The earlier page needn't read what the tidied one saved, until this one has saved a record.
  var is_tidied = true
  for _ in 0..12 {
    Feat { year, rules, bone } = feats[rng.below(feats.size)]
    is_record = bone < (least.get(year) else Int.max_value())
    if is_record { least[year] = bone }
    turn = rng.below(5)
    if turn == 0 {
      Older.tidied.hold(tab, year, rules)
      if is_record { is_tidied = true }
    } else if turn <= 2 and not is_tidied {
      Older.earlier.hold(tab, year, rules)
    } else {
      tab.store(:local, "antlers.draft", json.fill(`{"year":?,"rules":?}`, year, rules))
      tab.reload()
      settle(tab)
      if is_record { is_tidied = false }
    }

    expected = least.map((held, figure) => (held, figure)).sorted()
    expect tab.texts(css(".award small")) == expected.map(it => "{it.1}")
    expect Older.tidied.shows(tab) == expected
    if is_tidied { continue }
    expect Older.earlier.shows(tab) == expected

    // Otherwise a tab of that page that was left open would refuse to save.
    expect json.encode(earlier_records(tab)) == tab.stored(:local, key)
  }
}

test "this page writes back exactly what an older one saved, so an open tab can add to it" (
  bests: List<(i8, i16, Text)>,
) {
  var earlier = EarlierRecords {}, tidied = TidiedRecords {}
  for (year, bone, rules) in bests {
    earlier.bests[year] = EarlierBest { bone, rules }
    tidied.bests[year] = TidiedBest { rules }
  }

  for text in [json.encode(earlier), json.encode(tidied)] {
    expect Records.read(text)?.write() == text
  }
}

// Both older pages keep everything else as these types, which mustn't follow the code either.
data OlderDraft is Json { year: Int = 0, rules: Text? = none, set_aside: List<Text> = [] }
data OlderLoans is Json { by_page: Map<Text, Text?> = Map() }
data OlderStar is Json { name: Text, across: Int, up: Int, weight: Int }
data OlderSky is Json { name: Text, ration: Int, stars: List<OlderStar> }
data OlderScore is Json { rules: Text? = none, mark: Int? = none }

test "the older pages can read everything else that this one saves, with no field left over" {
  set_time_limit(2m)
  tab = open_with_rules(forks_at(32))
  tab.visit(link_to(1, "extend"))
  loans = json.decode_strict<OlderLoans>(tab.stored(:session, "antlers.loans") else "")
  expect loans.by_page.values() == [some("extend")]
  expect json.decode<Text?>(tab.stored(:session, "antlers.borrowed") else "") == "extend"
  pick(tab, "Show me an answer")
  expect json.decode_strict<OlderDraft>(tab.stored(:local, "antlers.draft") else "")
    == OlderDraft { year: 0, rules: answer_for(0), set_aside: [forks_at(32)] }

  tab.visit(crown_link("mark=130", 200))
  settle(tab)
  id = json.decode<Text>(tab.stored(:local, "antlers.shown") else "")
  sky = json.decode_strict<OlderSky>(tab.stored_file("antlers.skies/{id}")?.text() else "")
  expect sky.name == "Ring" and sky.ration == 200 and sky.stars.size == 6
  shape = "[200,[[-8,10,2],[-5,13,1],[-2,11,2],[2,11,2],[5,13,1],[8,10,2]]]"
  expect json.decode_strict<OlderScore>(tab.stored_file("antlers.scores/{shape}")?.text() else "")
    == OlderScore { rules: answer_for(0), mark: 130 }
}
