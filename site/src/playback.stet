// Where the replay has got to.
import ./game
import ./my_records
import ./replay/timeline { Cue, Timeline }

// In seconds. It's none while the sky is waiting for the player.
pub var time: F64? = none
pub var is_playing = false

pub live timeline = Timeline(game.trial.crack_count())
pub live cue: Cue? = if @time is some(seconds) { @timeline.cue_at(seconds) } else { none }
pub live is_ending = @cue?.event == :ending
pub live is_at_end = @time == @timeline.length

// Someone who has asked for less motion goes straight to the outcome, and can play it from there.
pub fn start() {
  if Window.matches_media("(prefers-reduced-motion: reduce)") { skip_to_end() } else { play() }
}

pub fn play() {
  if @time is none or @is_at_end { @time = 0.0 }
  @is_playing = true
}

pub fn pause() { @is_playing = false }

pub fn close() {
  @time = none
  @is_playing = false
}

pub fn seek(seconds: F64) {
  pause()
  move_to(seconds)
}

pub fn step_back() { seek(@timeline.stop_before(@time else 0.0)) }
pub fn step_forward() { seek(@timeline.stop_after(@time else 0.0)) }
pub fn skip_to_end() { seek(@timeline.length) }

fn move_to(seconds: F64) {
  was_ending = @is_ending
  @time = min(seconds, @timeline.length)
  if @is_ending and not was_ending { my_records.note_outcome() }
  if @is_at_end { pause() }
}

// A drag changes the sky on show before any edit is made, and so may another tab.
task close_stale_replay {
  restart on game.sky

  close()
}

task advance {
  run while @is_playing

  var last_frame = await Window.next_frame()
  loop {
    now = await Window.next_frame()

    // A hidden tab gets no frames, so a long gap counts as a short one.
    move_to((@time else return) + min(now - last_frame, 250.0) / 1000.0)
    last_frame = now
  }
}
