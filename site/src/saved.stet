// What's kept in the browser between visits.
import json { Json }
import storage
import ./model/autumns { autumns }
import ./model/drafts { Draft, Step }
import ./model/notation
import ./model/records { Records }
import ./model/rules { Rule }
import ./model/scores { Earned }

live draft = storage.slot("antlers.draft", Draft())
live records = storage.slot("antlers.records", Records())

// The rules of the link that this page was opened from, unless they were the player's own. Each tab
// has its own, and a page that has no link's rules goes on with the tab's.
live loan = storage.slot<Text?>("antlers.borrowed", none, area: :session, shows_notice: false)

// What the loan was on each page of this tab's history.
data Loans { by_page: Map<Text, Text?> = Map() }
Loans is Json

live loans = storage.slot("antlers.loans", Loans {}, area: :session, shows_notice: false)

live bests = List.filled_by(autumns.size, year => @records.value.best(year))

// Rules that were set aside. An entry goes by its saved text, since another tab may renumber them.
pub data Entry { text: Text, rules: List<Rule> }

pub live entries =
  @draft.value.set_aside.filter_map(text => Entry { text, rules: try notation.read(text) })

pub live is_every_autumn_held = @bests.all(best => best is not none)

pub fn draft_year() -> Int? {
  if 0 <= @draft.value.year < autumns.size { @draft.value.year } else { none }
}

pub fn draft_rules() -> List<Rule>? { notation.read(try @draft.value.rules) }

// Returns whether any rules were set aside.
pub fn keep_draft(year: Int, from: [Rule], to: [Rule], is_swap: Bool) -> Bool {
  step = Step { from: notation.write(from), to: notation.write(to), is_swap }
  borrowed = copy @loan.value
  @draft.change(it => it.keep(year, step, borrowed))
}

pub fn remove_entry(text: Text) { @draft.change(it => it.remove_entry(text)) }

// What's borrowed on a page is decided once, when it's opened, and holds whenever the tab returns.
// A page that's `is_new` may have taken over the key of one that it replaced.
pub fn borrow(page: Text, link_rules: List<Rule>?, is_new: Bool) {
  if not is_new and @loans.value.by_page.get(page) is some(decided) { return @loan.set(decided) }
  if link_rules is some(theirs) {
    @loan.set(if draft_rules() == theirs { none } else { notation.write(theirs) })
  }

  borrowed = copy @loan.value
  if link_rules is not none or borrowed is not none {
    @loans.change(it => it.by_page[page] = copy borrowed)
  }
}

pub fn borrowed_rules() -> Text? { @loan.value }

pub fn is_borrowed(rules: [Rule]) -> Bool { @loan.value == notation.write(rules) }

pub fn best(year: Int) -> Earned? { @bests[year] }

pub fn note_held(year: Int, rules: [Rule], borrowed: Text?) {
  @records.change(it => it.note(year, rules, borrowed))
}
