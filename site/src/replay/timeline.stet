// The replay of a trial, as chapters in time. Times are in seconds.

// A `stage` is a position in the trial's stages, and is the one that ends in that crack.
pub type Event = growing | sinking | bearing | cracking(stage: Int) | falling(stage: Int) | ending

pub data Chapter { event: Event, start: F64, length: F64 }

// A moment of the replay. `progress` runs from 0 to 1 through its event.
pub data Cue { event: Event, progress: F64 }

pub type Timeline { pub readonly chapters: List<Chapter>, pub readonly length: F64 }

// After the first crack, this many are shown at full length. More than that share the same time.
const unhurried_cracks = 4

pub fn Timeline.new(crack_count: Int) -> Timeline {
  var timeline = Timeline { chapters: [], length: 0.0 }
  timeline.add(:growing, 2.0)
  timeline.add(:sinking, 2.0)
  timeline.add(:bearing, 1.5)
  pace = F64(unhurried_cracks) / F64(max(unhurried_cracks, crack_count - 1))
  for stage in 0..crack_count {
    timeline.add(:cracking(stage), if stage == 0 { 2.5 } else { 0.75 * pace })
    timeline.add(:falling(stage), if stage == 0 { 2.0 } else { 1.25 * pace })
  }

  timeline.add(:ending, 1.5)
  timeline
}

fn Timeline.add(edit self, event: Event, length: F64) {
  @chapters.push(Chapter { event, start: @length, length })
  @length += length
}

pub fn Timeline.cue_at(self, time: F64) -> Cue {
  chapter = @chapters.last_where(it => it.start <= time) else @chapters[0]
  Cue { event: chapter.event, progress: ((time - chapter.start) / chapter.length).clamp(0.0, 1.0) }
}

// Stepping through a replay stops just before each chapter ends, where its work is all on show.
fn Timeline.stops(self) -> List<F64> {
  @chapters.map(it => if it.event == :ending { @length } else { it.start + 0.999 * it.length })
}

pub fn Timeline.stop_after(self, time: F64) -> F64 {
  @stops().first_where(stop => stop > time) else @length
}

pub fn Timeline.stop_before(self, time: F64) -> F64 {
  @stops().last_where(stop => stop < time) else 0.0
}
