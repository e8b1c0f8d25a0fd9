// The strip under the picture, which tells the story and has the replay's controls.
import icons { Icon }
import ../borrowing
import ../changes
import ../game
import ../model/autumns { autumns }
import ../my_records
import ../my_skies
import ../playback
import ../replay/story { Caption }
import ../saved
import ./slider { Slider }

// The scrubber has this many positions.
const scrubber_steps = 400

live is_borrowed = borrowing.is_borrowed(game.rules)

live introduction: Caption = match game.sky {
  some(sky) => story.own_sky_introduction(sky.name, my_skies.score(sky).mark, my_records.best?.bone)
  none => story.autumn_introduction(game.year)
}

live caption = match playback.cue {
  some(cue) => story.caption(game.trial, cue.event, is_borrowed: @is_borrowed)
  none => @introduction
}

live is_autumn_held = game.sky is none and game.trial.is_held()
live is_fable_over = @is_autumn_held and not @is_borrowed and saved.is_every_autumn_held

pub view Narrator() {
  <section class="narrator" class.ending={playback.is_ending} aria-label="The story" tabindex="-1">
    <div class="caption" role="status">
      <h2>{@caption.title}</h2>
      <p>
        {@caption.text}
        if playback.is_ending and @is_fable_over {
          " You’ve held all seven autumns, and the sky begins to rise."
        }
      </p>
    </div>
    if playback.time is some(time) {
      <Controls time={time}/>
      <div class="onward">
        if playback.is_ending {
          <button on.click={close()}>"Lift the sky"</button>
          if @is_autumn_held and game.year + 1 < autumns.size {
            <button class="primary" on.click={next_autumn()}>"Next autumn"</button>
          }
        } else {
          <button on.click={playback.skip_to_end()}>"Skip to the end"</button>
        }
      </div>
    } else {
      <button id="settle" class="primary settle" on.click={playback.start()}>
        <Icon name={icons.sparkles}/>
        "Let the sky settle"
      </button>
    }
  </section>
}

fn close() {
  playback.close()
  Window.focus("settle")
}

fn next_autumn() {
  changes.go_to_autumn(game.year + 1)
  Window.focus("settle")
}

view Controls(time: F64) {
  live length = playback.timeline.length

  <div class="controls">
    <button class="ghost small icon" aria-label="Step back" on.click={playback.step_back()}>
      <Icon name={icons.step_back}/>
    </button>
    <button
      class="ghost small icon"
      autofocus
      aria-label={
        if playback.is_playing { "Pause" } else if playback.is_at_end { "Replay" } else { "Play" }
      }
      on.click={if playback.is_playing { playback.pause() } else { playback.play() }}
    >
      <Icon
        name={
          if playback.is_playing {
            icons.pause
          } else if playback.is_at_end {
            icons.rotate_ccw
          } else {
            icons.play
          }
        }
      />
    </button>
    <button class="ghost small icon" aria-label="Step forward" on.click={playback.step_forward()}>
      <Icon name={icons.step_forward}/>
    </button>
    <div class="scrubber">
      for index, chapter in playback.timeline.chapters key index {
        if chapter.event is :falling(_) { <i style.left="{100.0 * chapter.start / @length}%"></i> }
      }
      <Slider
        aria-label="Replay position"
        aria-valuetext={@caption.title}
        min="0"
        max={scrubber_steps}
        position={(time / @length * F64(scrubber_steps)).round().to_int_clamped()}
        on.slide={playback.seek(F64(value) / F64(scrubber_steps) * @length)}
      />
    </div>
  </div>
}
