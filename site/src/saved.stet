// What's kept in the browser between visits.
import storage
import ./model/autumns { autumns }
import ./model/drafts { Draft, Step }
import ./model/notation
import ./model/records { Earned, Records }
import ./model/rules { Rule }

live draft = storage.slot("antlers.draft", Draft())
live records = storage.slot("antlers.records", Records())

// The rules of the link that this tab was opened from, unless they were the player's own. Each tab
// has its own, and a reload doesn't make them the player's.
live loan = storage.slot<Text?>("antlers.borrowed", none, area: :session, shows_notice: false)

live bests = List.filled_by(autumns.size, year => @records.value.best(year))

// Rules that were set aside. An entry goes by its saved text, since another tab may renumber them.
pub data Entry { text: Text, rules: List<Rule> }

pub live entries =
  @draft.value.set_aside.filter_map(text => Entry { text, rules: try notation.read(text) })

pub live is_every_autumn_held = @bests.all(best => best is not none)

pub fn draft_year() -> Int? {
  if 0 <= @draft.value.year < autumns.size { @draft.value.year } else { none }
}

pub fn draft_rules() -> List<Rule>? { notation.read(try @draft.value.rules) }

// Returns whether any rules were set aside.
pub fn keep_draft(year: Int, from: [Rule], to: [Rule], is_swap: Bool) -> Bool {
  step = Step { from: notation.write(from), to: notation.write(to), is_swap }
  borrowed = copy @loan.value
  @draft.change(it => it.keep(year, step, borrowed))
}

pub fn remove_entry(text: Text) { @draft.change(it => it.remove_entry(text)) }

// Each link that a tab opens decides afresh what's borrowed there.
pub fn borrow(link_rules: [Rule]) {
  @loan.set(if draft_rules() == link_rules { none } else { notation.write(link_rules) })
}

pub fn borrowed_rules() -> Text? { @loan.value }

pub fn is_borrowed(rules: [Rule]) -> Bool { @loan.value == notation.write(rules) }

pub fn best(year: Int) -> Earned? { @bests[year] }

pub fn note_held(year: Int, rules: [Rule]) {
  borrowed = copy @loan.value
  @records.change(it => it.note(year, rules, borrowed))
}
