// What the canvas shows and how large it is, which its painting, its notes and a drag all go by. A
// `pixel` is a place on the canvas, in CSS pixels from its top left corner.
import browser
import ../drawing/staging
import ../drawing/vector { Vector }
import ../game
import ../playback

pub var size = Vector {}

// The id of the rule whose branches are picked out.
var spotlit_rule: Int? = none

pub live scene = match playback.cue {
  some(cue) => staging.replaying(game.trial, cue)
  none => staging.drafting(game.trial, @spotlit_rule)
}

pub fn spotlight(rule: Int?) { @spotlit_rule = rule }

pub fn follow_size(canvas: HTMLCanvasElement) {
  ResizeObserver(_ => @size = Vector { x: F64(canvas.client_width), y: F64(canvas.client_height) })
    .observe(canvas)
}

pub fn to_scene(pixel: Vector) -> Vector { @scene.camera.from_canvas(pixel, @size) }
pub fn to_canvas(place: Vector) -> Vector { @scene.camera.to_canvas(place, @size) }
