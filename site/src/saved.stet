// What's kept in the browser between visits.
import json { Json }
import storage
import ./model/autumns { autumns }
import ./model/notation
import ./model/records { Best, Records }
import ./model/rules { Rule }

// What the player was last working on.
data Draft { year: Int = 0, rules: Text? = none }
Draft is Json

live draft = storage.slot("antlers.draft", Draft {})
live records = storage.slot("antlers.records", Records())

pub live is_every_autumn_held = every year in 0..autumns.size { best(year) is not none }

pub fn draft_year() -> Int? {
  if 0 <= @draft.value.year < autumns.size { @draft.value.year } else { none }
}

pub fn draft_rules() -> List<Rule>? { notation.read(try @draft.value.rules) }

pub fn keep_draft(year: Int, rules: [Rule]) {
  @draft.set(Draft { year, rules: notation.write(rules) })
}

pub fn best(year: Int) -> Best? { @records.value.bests.get(year) }

pub fn best_rules(year: Int) -> List<Rule>? { notation.read(try best(year)?.rules) }

pub fn note_held(year: Int, rules: [Rule]) { @records.change(it => it.note(year, rules)) }
