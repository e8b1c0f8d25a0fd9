// The canvas, which is painted again whenever what it shows or its size changes.
import browser
import ../changes
import ../complaints
import ../drawing/picture
import ../drawing/staging
import ../drawing/vector { Vector }
import ../game
import ../input/dragging { Grip }
import ../input/pointing
import ../input/pressing { Press }
import ../input/touring
import ../model/hanging { Edit }
import ../model/rules { Rule }
import ../model/skies { Sky }
import ../playback
import ../replay/notes { Subject }
import ./legend { Legend }

// A denser canvas costs more than it's worth.
const max_density = 2.0
const room_for_card = 140.0

// The player asks about something by pointing at it, or by stepping to it with the arrow keys.
type Asking = pointer(Vector) | keys(Subject)

// The size and a pointer are in the page's pixels.
var size = Vector {}
var asking: Asking? = none
var grip: Grip? = none

// A drag only lasts while this is as it was at the press.
data Work { sky_id: Text?, sky: Sky?, rules: List<Rule> }

live work = Work { sky_id: game.sky_id, sky: game.saved_sky, rules: game.rules }
var work_at_press: Work? = none

// The id of the rule whose branches are picked out.
var spotlit_rule: Int? = none

live scene = match playback.cue {
  some(cue) => staging.replaying(game.trial, cue)
  none => staging.drafting(game.trial, @spotlit_rule)
}

live subject: Subject? = match @asking {
  _ if playback.is_playing => none
  some(:pointer(pixel)) => pointing.subject_at(@scene, @scene.camera.from_canvas(pixel, @size))
  some(:keys(chosen)) => chosen
  none => none
}

// Where the card goes. A branch that the keys chose may since have gone.
live anchor: Vector? = match @asking {
  some(:pointer(pixel)) => pixel
  some(:keys(chosen)) =>
    pointing.place_of(@scene, chosen).map(place => @scene.camera.to_canvas(place, @size))
  none => none
}

live description = "A stag under {game.trial.puzzle.name}, whose antlers have "
  + game.trial.stages[0].tips.size.with_noun("tip", "tips")

pub fn spotlight(rule: Int?) { @spotlit_rule = rule }

fn point(event: PointerEvent) { @asking = :pointer(Vector { x: event.x, y: event.y }) }

fn place_under(event: PointerEvent) -> Vector {
  @scene.camera.from_canvas(Vector { x: event.x, y: event.y }, @size)
}

// Leaving a field makes its edit, and that has to come before `press` takes hold of a star. A
// finger that's beside the stars may only be scrolling, so it leaves the field alone.
fn finish_typing(down: browser.PointerEvent) {
  place = @scene.camera.from_canvas(Vector { x: down.offset_x, y: down.offset_y }, @size)
  if down.pointer_type == "touch" and pointing.star_to_pick_up(@scene, place) is none { return }
  if document.active_element?.as<HTMLInputElement>() is some(field) { field.blur() }
}

fn press(event: PointerEvent) {
  if @grip is some(held) and held.pointer != event.id { return }
  point(event)
  if game.sky is not none and event.button == 0 {
    @grip =
      dragging.grip_at(@scene, event.id, Press(event.client_x, event.client_y), place_under(event))
    @work_at_press = @work
  }
}

fn move(event: PointerEvent) {
  if @grip is none { return point(event) }
  wanted = drag_to(event) else return

  // The card would hide the antlers as they regrow.
  @asking = none
  from = copy game.saved_sky else return
  game.show_preview(changes.attempt(from, wanted) else return)
}

// The whole drag is one edit, which is made or refused where the star is dropped.
fn release(event: PointerEvent) {
  if @grip?.pointer != event.id { return }
  wanted = drag_to(event)
  let_go()
  changes.edit_sky(wanted else return)
}

fn drag_to(event: PointerEvent) -> Edit? {
  place = place_under(event)
  if edit @grip is some(held) and held.pointer == event.id {
    held.press.move_to(event.client_x, event.client_y)
    return held.drag_to(place)
  }

  none
}

// A finger that has hold of a star doesn't scroll the page, though two may still pinch it.
fn hold_page_still(handle: EventHandle) {
  touch = browser.event_of(handle)?.as<TouchEvent>() else return
  if @grip is not none and touch.touches.size == 1 { touch.prevent_default() }
}

fn let_go() {
  @grip = none
  game.show_preview(none)
}

// An Undo or another tab's edit calls off a drag, and may have taken away its star.
task drop_stale_grip {
  restart on @work

  if @work != @work_at_press { let_go() }
}

fn step(event: KeyEvent) {
  if event.key == "Escape" { return let_go() }
  if event.alt or event.ctrl or event.meta { return }
  chosen = match event.key {
    "ArrowRight" => touring.next(touring.stars(@scene), @subject)
    "ArrowLeft" => touring.previous(touring.stars(@scene), @subject)
    "ArrowUp" => touring.next(touring.limbs(@scene, game.trial.branches()), @subject)
    "ArrowDown" => touring.previous(touring.limbs(@scene, game.trial.branches()), @subject)
    else => return
  }

  event.prevent_default()
  playback.pause()
  @asking = chosen.map(it => Asking.keys(it))
}

fn follow_size(canvas: HTMLCanvasElement) {
  ResizeObserver(_ => @size = Vector { x: F64(canvas.client_width), y: F64(canvas.client_height) })
    .observe(canvas)
}

task repaint {
  run while @size.x > 0.0 and @size.y > 0.0
  restart on @size, @scene, @subject

  canvas = document.element("canvas#night")
  density = min(window.device_pixel_ratio, max_density)
  pixels = @size * density
  (width, height) = (pixels.x.round().to_int_clamped(), pixels.y.round().to_int_clamped())
  if canvas.width != width { canvas.width = width }
  if canvas.height != height { canvas.height = height }
  pen = canvas.get_context("2d") else return
  picture.paint(pen, @scene.with_chosen(@subject), @size, density)
}

pub view Night() {
  <div class="night" class.mine={game.sky is not none}>
    <canvas
      id="night"
      role="img"
      aria-label={@description}
      on.mount={
        follow_size(element)
        element.on_pointerdown(down => finish_typing(down), capture: true)
      }
      aria-describedby="night-keys"
      tabindex="0"
      class.over-star={@subject is some(:star(_))}
      class.dragging={@grip?.has_moved() else false}
      on.pointerdown={press(event)}
      on.pointermove={move(event)}
      on.pointerup={release(event)}
      on.touchmove={hold_page_still(event.handle)}
      on.pointerleave={if not event.touch { @asking = none }}
      on.pointercancel={
        @asking = none
        let_go()
      }
      on.keydown={step(event)}
      on.blur={if @asking is some(:keys(_)) { @asking = none }}
    ></canvas>
    <p id="night-keys" class="keys">"← → for each star, ↑ ↓ for each branch"</p>
    if playback.cue is some(cue) and cue.event is not :growing | :sinking { <Legend/> }
    if complaints.reason is some(why) { <p class="complaint" role="alert">{why}</p> }
    <div aria-live="polite">
      if @subject is some(subject) and @anchor is some(anchor) {
        <Card subject={subject} anchor={anchor}/>
      }
    </div>
  </div>
}

// The card goes below its anchor if it fits, where it hides less of the antlers. It stays in the
// picture even for a branch that has grown out of it.
view Card(subject: Subject, anchor: Vector) {
  live note = notes.describe(game.trial, game.rules, playback.cue?.event, subject)

  <div
    class="note"
    class.above={anchor.y > @size.y - room_for_card}
    style.--x="{anchor.x}px"
    style.top="{anchor.y.clamp(0.0, @size.y)}px"
  >
    <strong>{@note.title}</strong>
    for line in @note.lines { <p>{line}</p> }
  </div>
}
