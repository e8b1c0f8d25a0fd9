// The canvas, which is painted again whenever what it shows or its size changes.
import browser
import ../drawing/picture
import ../drawing/staging
import ../drawing/vector { Vector }
import ../game
import ../playback
import ./legend { Legend }

// A denser canvas costs more than it's worth.
const max_density = 2.0

var size = Vector {}

live scene = match playback.cue {
  some(cue) => staging.replaying(game.trial, cue)
  none => staging.waiting(game.trial)
}

fn follow_size(canvas: HTMLCanvasElement) {
  ResizeObserver(_ => @size = Vector { x: F64(canvas.client_width), y: F64(canvas.client_height) })
    .observe(canvas)
}

task repaint {
  run while @size.x > 0.0 and @size.y > 0.0
  restart on @size, @scene

  canvas = document.element("canvas#night")
  density = min(window.device_pixel_ratio, max_density)
  pixels = @size * density
  (width, height) = (pixels.x.round().to_int_clamped(), pixels.y.round().to_int_clamped())
  if canvas.width != width { canvas.width = width }
  if canvas.height != height { canvas.height = height }
  pen = canvas.get_context("2d") else return
  picture.paint(pen, @scene, @size, density)
}

pub view Night() {
  <div class="night">
    <canvas
      id="night"
      role="img"
      aria-label="A stag at dusk"
      on.mount={follow_size(element)}
    ></canvas>
    if playback.cue is some(cue) and cue.event is not :growing | :sinking { <Legend/> }
  </div>
}
