// The player's rules and the autumns' records, as they're kept in the browser between visits.
import storage
import ./model/autumns { autumns }
import ./model/drafts { Draft, Step }
import ./model/notation
import ./model/records { Records }
import ./model/rules { Rule }
import ./model/scores { Earned }

live draft = storage.slot("antlers.draft", Draft())

live records =
  storage.slot("antlers.records", Records(), from_text: Records.read, to_text: Records.write)

live bests = List.filled_by(autumns.size, year => @records.value.best(year))

// Rules that were set aside. An entry goes by its saved text, since another tab may renumber them.
pub data Entry { text: Text, rules: List<Rule> }

pub live entries =
  @draft.value.set_aside.filter_map(text => Entry { text, rules: try notation.read(text) })

pub live is_every_autumn_held = @bests.all(best => best is not none)

pub fn draft_year() -> Int? {
  if 0 <= @draft.value.year < autumns.size { @draft.value.year } else { none }
}

pub fn draft_rules() -> List<Rule>? { notation.read(try @draft.value.rules) }

// Returns whether any rules were set aside.
pub fn keep_draft(year: Int, from: [Rule], to: [Rule], is_swap: Bool, borrowed: Text?) -> Bool {
  step = Step { from: notation.write(from), to: notation.write(to), is_swap }
  @draft.change(it => it.keep(year, step, borrowed))
}

pub fn remove_entry(text: Text) { @draft.change(it => it.remove_entry(text)) }

pub fn best(year: Int) -> Earned? { @bests[year] }

pub fn note_held(year: Int, rules: [Rule], borrowed: Text?) {
  @records.change(it => it.note(year, rules, borrowed))
}
