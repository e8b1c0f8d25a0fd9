// Paints a scene, from the back to the front.
import browser
import ./bones
import ./brush { Pen }
import ./camera { Camera }
import ./effects
import ./lights
import ./scene { Scene, star_radius }
import ./scenery
import ./stag
import ./vector { Vector }

// `size` is the canvas's size on the page, and `density` is how many of its pixels make one there.
pub fn paint(pen: Pen, scene: Scene, size: Vector, density: F64) {
  aim(pen, scene.camera, size, density)
  scenery.paint_sky(pen, scene.sunk)
  if scene.aurora > 0.0 { effects.paint_aurora(pen, scene.aurora) }
  scenery.paint_land(pen)
  stag.paint(pen)
  bones.paint(pen, scene.debris)
  scenery.paint_grass(pen)
  lights.paint_guides(pen, scene)
  bones.paint(pen, scene.bones)
  for light in scene.lights { lights.paint(pen, light) }
  if scene.burst is some(burst) { effects.paint_burst(pen, burst) }

  // Text is drawn in pixels, since a font that's a fraction of a unit high comes out blurred.
  pen.set_transform(density, 0, 0, density, 0, 0)
  paint_weights(pen, scene, size)
  if scene.has_ruler { paint_ruler(pen, scene.camera, size) }
  if scene.callout is some(callout) {
    effects.paint_callout(pen, callout.text, scene.camera.to_canvas(callout.place, size))
  }
}

fn aim(pen: Pen, camera: Camera, size: Vector, density: F64) {
  origin = camera.to_canvas(Vector {}, size) * density
  scale = camera.scale(size) * density
  pen.set_transform(scale, 0, 0, scale, origin.x, origin.y)
}

// Each star's weight is written on it.
fn paint_weights(pen: Pen, scene: Scene, size: Vector) {
  pen.text_align = :center
  pen.text_baseline = :middle
  pen.fill_style = "#2a1c3c"
  for light in scene.lights {
    height = max(9.0, 1.5 * star_radius(light.weight) * scene.camera.scale(size))
    place = scene.camera.to_canvas(light.place, size)
    pen.font = "bold {height.to_fixed(1)}px system-ui, sans-serif"
    pen.fill_text("{light.weight}", place.x, place.y + height * 0.06)
  }
}

// Heights in hands, up the right edge.
fn paint_ruler(pen: Pen, camera: Camera, size: Vector) {
  pen.font = "11px system-ui, sans-serif"
  pen.text_align = :right
  pen.fill_style = "rgb(214 220 255 / 0.7)"
  for height in 0..=14 {
    y = camera.to_canvas(Vector { y: -F64(height) }, size).y
    tick = if height % 2 == 0 { 8.0 } else { 4.0 }
    pen.fill_rect(size.x - tick, y - 0.5, tick, 1)
    if height % 2 == 0 {
      pen.fill_text(if height == 14 { "14 hands" } else { "{height}" }, size.x - 12.0, y)
    }
  }
}
