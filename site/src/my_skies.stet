// The player's own skies, as they're kept in the browser. Each is saved by itself, so that a tab
// never writes over a sky that it hasn't changed.
import storage
import uuid
import ./model/rules { Rule }
import ./model/scores { Earned, Score }
import ./model/skies { Kept, Sky }

// An id sorts after those of all older skies.
live stored = storage.records<Sky>("antlers.skies")

// A score is under its sky's shape, and stays there when the sky is changed or deleted.
live scores = storage.records<Score>("antlers.scores")

// The id of the sky that was last on show, or none if that was an autumn.
live shown = storage.slot<Text?>("antlers.shown", none, shows_notice: false)

pub live is_loading = @stored.is_loading or @scores.is_loading
pub live oldest_first = @stored.all.map((id, sky) => Kept { id, sky }).sorted_by(it => it.id[..])

pub fn get(id: Text) -> Sky? { @stored.all.get(id) }

// Returns the new sky's id.
pub fn add(sky: Sky) -> Text {
  newest = uuid.parse(@oldest_first.last()?.id else "")
  id = "{uuid.v7_after(newest, Clock.now(), Random.bytes(16))}"
  @stored.set(id, sky)
  id
}

// A change of ration brings the record along. Does nothing if the sky has been deleted.
pub fn rehang(id: Text, sky: Sky) {
  before = get(id) else return
  left = score(before)
  change_score(sky, it => it.bring_record(left, before, sky))
  @stored.change(id, it => it = sky)
}

pub fn delete(id: Text) { @stored.remove(id) }

pub fn score(sky: Sky) -> Score { @scores.all.get(sky.shape()) else Score() }

pub fn best(sky: Sky) -> Earned? { score(sky).best(sky.puzzle()) }

pub fn note_held(sky: Sky, rules: [Rule], borrowed: Text?) {
  change_score(sky, it => it.note(sky.puzzle(), rules, borrowed))
}

pub fn note_mark(sky: Sky, mark: Int) { change_score(sky, it => it.note_mark(mark)) }

fn change_score(sky: Sky, change: fn(edit Score)) {
  var changed = score(sky)
  change(edit changed)
  if changed != score(sky) { @scores.set(sky.shape(), changed) }
}

pub fn last_shown() -> Text? { @shown.value }

pub fn keep_shown(id: Text?) { @shown.set(id) }
