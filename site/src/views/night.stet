// The canvas, which is painted again whenever what it shows or its size changes. It hands its
// pointers and keys to ./note_card and ./star_drag.
import browser
import ../complaints
import ../drawing/picture
import ../game
import ../playback
import ./legend { Legend }
import ./note_card { NoteCard }
import ./star_drag
import ./viewport

// A denser canvas costs more than it's worth.
const max_density = 2.0

live description = "A stag under {game.trial.puzzle.name}, whose antlers have "
  + game.trial.stages[0].tips.size.with_noun("tip", "tips")

task repaint {
  run while viewport.size.x > 0.0 and viewport.size.y > 0.0
  restart on viewport.size, viewport.scene, note_card.subject

  canvas = document.element("canvas#night")
  density = min(window.device_pixel_ratio, max_density)
  bitmap = viewport.size * density
  (width, height) = (bitmap.x.round().to_int_clamped(), bitmap.y.round().to_int_clamped())
  if canvas.width != width { canvas.width = width }
  if canvas.height != height { canvas.height = height }
  pen = canvas.get_context("2d") else return
  picture.paint(pen, viewport.scene.with_chosen(note_card.subject), viewport.size, density)
}

fn press(event: PointerEvent) {
  if star_drag.holder is some(pointer) and pointer != event.id { return }
  note_card.point(event)
  star_drag.take_hold(event)
}

fn move(event: PointerEvent) {
  if star_drag.holder is none { return note_card.point(event) }

  // The card would hide the antlers as they regrow.
  if star_drag.follow(event) { note_card.hide() }
}

pub view Night() {
  <div class="night" class.mine={game.sky is not none}>
    <canvas
      id="night"
      role="img"
      aria-label={@description}
      on.mount={
        viewport.follow_size(element)
        element.on_pointerdown(down => star_drag.finish_typing(down), capture: true)
      }
      aria-describedby="night-keys"
      tabindex="0"
      class.over-star={note_card.subject is some(:star(_))}
      class.dragging={star_drag.has_moved}
      on.pointerdown={press(event)}
      on.pointermove={move(event)}
      on.pointerup={star_drag.release(event)}
      on.touchmove={star_drag.hold_page_still(event.handle)}
      on.pointerleave={if not event.touch { note_card.hide() }}
      on.pointercancel={
        note_card.hide()
        star_drag.let_go()
      }
      on.keydown={if event.key == "Escape" { star_drag.let_go() } else { note_card.step(event) }}
      on.blur={note_card.hide_if_from_keys()}
    ></canvas>
    <p id="night-keys" class="keys">"← → for each star, ↑ ↓ for each branch"</p>
    if playback.cue is some(cue) and cue.event is not :growing | :sinking { <Legend/> }
    if complaints.reason is some(why) { <p class="complaint" role="alert">{why}</p> }
    <NoteCard/>
  </div>
}
