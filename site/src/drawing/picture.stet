// Paints the whole picture, from the back to the front.
import browser
import ./brush { Pen }
import ./camera { Camera }
import ./scenery
import ./stag
import ./vector { Vector }

// `size` is the canvas's size on the page, and `density` is how many of its pixels make one there.
pub fn paint(pen: Pen, size: Vector, density: F64) {
  aim(pen, Camera {}, size, density)
  scenery.paint_sky(pen, 0.0)
  scenery.paint_land(pen)
  stag.paint(pen)
  scenery.paint_grass(pen)
}

fn aim(pen: Pen, camera: Camera, size: Vector, density: F64) {
  origin = camera.to_canvas(Vector {}, size) * density
  scale = camera.scale(size) * density
  pen.set_transform(scale, 0, 0, scale, origin.x, origin.y)
}
