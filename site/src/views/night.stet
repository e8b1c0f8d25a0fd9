// The canvas, which is painted again whenever what it shows or its size changes.
import browser
import ../drawing/picture
import ../drawing/pointing
import ../drawing/staging
import ../drawing/vector { Vector }
import ../game
import ../playback
import ../replay/notes { Subject }
import ./legend { Legend }

// A denser canvas costs more than it's worth.
const max_density = 2.0
const room_for_card = 140.0

// These two are in the page's pixels.
var size = Vector {}
var pointer: Vector? = none

// The id of the rule whose branches are picked out.
var spotlit_rule: Int? = none

live scene = match playback.cue {
  some(cue) => staging.replaying(game.trial, cue)
  none => staging.drafting(game.trial, @spotlit_rule)
}

live subject: Subject? = if @pointer is some(pixel) and not playback.is_playing {
  pointing.subject_at(@scene, @scene.camera.from_canvas(pixel, @size))
} else {
  none
}

live description = "A stag under {game.trial.autumn.constellation}, whose antlers have "
  + game.trial.stages[0].tips.size.with_noun("tip", "tips")

pub fn spotlight(rule: Int?) { @spotlit_rule = rule }

fn follow_size(canvas: HTMLCanvasElement) {
  ResizeObserver(_ => @size = Vector { x: F64(canvas.client_width), y: F64(canvas.client_height) })
    .observe(canvas)
}

task repaint {
  run while @size.x > 0.0 and @size.y > 0.0
  restart on @size, @scene, @subject

  canvas = document.element("canvas#night")
  density = min(window.device_pixel_ratio, max_density)
  pixels = @size * density
  (width, height) = (pixels.x.round().to_int_clamped(), pixels.y.round().to_int_clamped())
  if canvas.width != width { canvas.width = width }
  if canvas.height != height { canvas.height = height }
  pen = canvas.get_context("2d") else return
  picture.paint(pen, @scene.with_chosen(@subject), @size, density)
}

pub view Night() {
  <div class="night">
    <canvas
      id="night"
      role="img"
      aria-label={@description}
      on.mount={follow_size(element)}
      on.pointerdown={@pointer = Vector { x: event.x, y: event.y }}
      on.pointermove={@pointer = Vector { x: event.x, y: event.y }}
      on.pointerleave={if not event.touch { @pointer = none }}
      on.pointercancel={@pointer = none}
    ></canvas>
    if playback.cue is some(cue) and cue.event is not :growing | :sinking { <Legend/> }
    if @subject is some(subject) and @pointer is some(pointer) {
      <Card subject={subject} pointer={pointer}/>
    }
  </div>
}

// The card goes below the pointer if it fits, where it hides less of the antlers.
view Card(subject: Subject, pointer: Vector) {
  live note = notes.describe(game.trial, game.rules, playback.cue?.event, subject)

  <div
    class="note"
    class.above={pointer.y > @size.y - room_for_card}
    style.--x="{pointer.x}px"
    style.top="{pointer.y}px"
  >
    <strong>{@note.title}</strong>
    for line in @note.lines { <p>{line}</p> }
  </div>
}
