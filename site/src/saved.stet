// What's kept in the browser between visits.
import storage
import ./model/autumns { autumns }
import ./model/drafts { Draft }
import ./model/notation
import ./model/records { Earned, Records }
import ./model/rules { Rule }

live draft = storage.slot("antlers.draft", Draft())
live records = storage.slot("antlers.records", Records())
live bests = List.filled_by(autumns.size, year => @records.value.best(year))

pub live rules_set_aside = @draft.value.set_aside.filter_map(text => notation.read(text))
pub live is_every_autumn_held = @bests.all(best => best is not none)

pub fn draft_year() -> Int? {
  if 0 <= @draft.value.year < autumns.size { @draft.value.year } else { none }
}

pub fn draft_rules() -> List<Rule>? { notation.read(try @draft.value.rules) }

// Returns whether other rules were set aside to make way.
pub fn keep_draft(year: Int, from: [Rule], to: [Rule]) -> Bool {
  @draft.change(it => it.keep(year, notation.write(from), notation.write(to)))
}

pub fn best(year: Int) -> Earned? { @bests[year] }

pub fn note_held(year: Int, rules: [Rule]) { @records.change(it => it.note(year, rules, none)) }
