// Which part of the picture is on the canvas.
import ./vector { Vector }

// At rest, the camera shows at least this many hands each way.
const view_width = 26.0
const view_height = 26.5

// The stag's hooves are at this height.
pub const ground = 8.1

pub data Camera { center: Vector = Vector { y: -2.0 }, zoom: F64 = 1.0 }

// The camera at rest shows at least this far down, up and to each side.
pub const lowest_in_view = Camera {}.center.y + view_height / 2.0
pub const highest_in_view = Camera {}.center.y - view_height / 2.0
pub const widest_in_view = view_width / 2.0

// `size` is the canvas's, in pixels. This is how many of them make a hand.
pub fn Camera.scale(self, size: Vector) -> F64 {
  @zoom * min(size.x / view_width, size.y / view_height)
}

pub fn Camera.to_canvas(self, point: Vector, size: Vector) -> Vector {
  (point - @center) * @scale(size) + size / 2.0
}

pub fn Camera.from_canvas(self, pixel: Vector, size: Vector) -> Vector {
  (pixel - size / 2.0) / @scale(size) + @center
}

test "the camera fits its view to the canvas's tighter side" {
  size = Vector { x: 520.0, y: 1000.0 }
  expect Camera {}.to_canvas(Vector { x: 13.0 }, size) == Vector { x: 520.0, y: 540.0 }
  expect Camera {}.from_canvas(Vector { x: 520.0, y: 540.0 }, size) == Vector { x: 13.0 }
}
