// The card with a branch's or a star's figures, and how the player asks for it.
import ../drawing/vector { Vector }
import ../game
import ../input/pointing
import ../input/touring
import ../playback
import ../replay/notes { Subject }
import ./viewport

const room_for_card = 140.0

// The player asks about something by pointing at it, or by stepping to it with the arrow keys.
type Asking = pointer(pixel: Vector) | keys(Subject)

var asking: Asking? = none

pub live subject: Subject? = match @asking {
  _ if playback.is_playing => none
  some(:pointer(pixel)) => pointing.subject_at(viewport.scene, viewport.to_scene(pixel))
  some(:keys(chosen)) => chosen
  none => none
}

// Where the card goes. A branch that the keys chose may since have gone.
live anchor: Vector? = match @asking {
  some(:pointer(pixel)) => pixel
  some(:keys(chosen)) =>
    pointing.place_of(viewport.scene, chosen).map(place => viewport.to_canvas(place))
  none => none
}

pub fn point(event: PointerEvent) { @asking = :pointer(Vector { x: event.x, y: event.y }) }

pub fn step(event: KeyEvent) {
  if event.alt or event.ctrl or event.meta { return }
  chosen = match event.key {
    "ArrowRight" => touring.next(touring.stars(viewport.scene), @subject)
    "ArrowLeft" => touring.previous(touring.stars(viewport.scene), @subject)
    "ArrowUp" => touring.next(touring.limbs(viewport.scene, game.trial.branches()), @subject)
    "ArrowDown" => touring.previous(touring.limbs(viewport.scene, game.trial.branches()), @subject)
    else => return
  }

  event.prevent_default()
  playback.pause()
  @asking = chosen.map(it => Asking.keys(it))
}

pub fn hide() { @asking = none }

pub fn hide_if_from_keys() {
  if @asking is some(:keys(_)) { hide() }
}

pub view NoteCard() {
  <div aria-live="polite">
    if @subject is some(subject) and @anchor is some(anchor) {
      <Card subject={subject} anchor={anchor}/>
    }
  </div>
}

// The card goes below its anchor if it fits, where it hides less of the antlers. It stays in the
// picture even for a branch that has grown out of it.
view Card(subject: Subject, anchor: Vector) {
  live note = notes.describe(game.trial, game.rules, playback.cue?.event, subject)

  <div
    class="note"
    class.above={anchor.y > viewport.size.y - room_for_card}
    style.--x="{anchor.x}px"
    style.top="{anchor.y.clamp(0.0, viewport.size.y)}px"
  >
    <strong>{@note.title}</strong>
    for line in @note.lines { <p>{line}</p> }
  </div>
}
