// Paints a scene, from the back to the front.
import browser
import ./bones
import ./brush { Pen }
import ./camera { Camera }
import ./effects
import ./lettering
import ./lights
import ./scene { Scene }
import ./scenery
import ./stag
import ./vector { Vector }

// `size` is the canvas's size on the page, and `density` is how many of its pixels make one there.
pub fn paint(pen: Pen, scene: Scene, size: Vector, density: F64) {
  aim(pen, scene.camera, size, density)
  scenery.paint_sky(pen, scene.sunk)
  if scene.aurora > 0.0 { effects.paint_aurora(pen, scene.aurora) }
  scenery.paint_land(pen)
  stag.paint(pen)
  bones.paint(pen, scene.debris)
  scenery.paint_grass(pen)
  bones.paint_ghosts(pen, scene.ghosts)
  lights.paint_guides(pen, scene)
  bones.paint(pen, scene.bones)
  for light in scene.lights { lights.paint(pen, light) }
  if scene.burst is some(burst) { effects.paint_burst(pen, burst) }

  // Text is drawn in pixels, since a font that's a fraction of a unit high comes out blurred.
  pen.set_transform(density, 0, 0, density, 0, 0)
  paint_weights(pen, scene, size)
  if scene.has_ruler { paint_ruler(pen, scene.camera, size) }
  for callout in scene.callouts {
    effects.paint_callout(pen, callout, scene.camera.to_canvas(callout.place, size))
  }
}

fn aim(pen: Pen, camera: Camera, size: Vector, density: F64) {
  origin = camera.to_canvas(Vector {}, size) * density
  scale = camera.scale(size) * density
  pen.set_transform(scale, 0, 0, scale, origin.x, origin.y)
}

fn paint_weights(pen: Pen, scene: Scene, size: Vector) {
  pen.text_align = :center
  pen.text_baseline = :middle
  pen.fill_style = "#2a1c3c"
  for label in lettering.weights(scene, size) {
    pen.font = "bold {label.height.to_fixed(1)}px system-ui, sans-serif"
    pen.fill_text(label.text, label.place.x, label.place.y + label.height * 0.06)
  }
}

// Heights in hands, up the right edge.
fn paint_ruler(pen: Pen, camera: Camera, size: Vector) {
  pen.font = "11px system-ui, sans-serif"
  pen.text_align = :right
  pen.fill_style = "rgb(214 220 255 / 0.7)"
  for tick in lettering.ruler(camera, size) {
    length = if tick.text is none { 4.0 } else { 8.0 }
    pen.fill_rect(size.x - length, tick.y - 0.5, length, 1)
    if tick.text is some(text) { pen.fill_text(text, size.x - 12.0, tick.y) }
  }
}
