// Where a star goes as it's dragged.
import ../model/hanging { Edit }
import ./pressing { Press }
import ./scene { Scene }
import ./vector { Vector }

// A star is picked up from this far away, in hands, since on a phone it's smaller than a finger.
const leeway = 1.4

// A pointer has hold of a star, and took it `offset` from its middle.
pub data Grip { pointer: Int, star: Int, press: Press, offset: Vector }

pub fn star_near(scene: Scene, point: Vector) -> Int? {
  nearest = try scene.lights.min_by(light => (light.place - point).length().ordered_bits())
  if (point - nearest.place).length() > leeway { return none }
  scene.lights.find_last_where(light => light.place == nearest.place)
}

// A pointer is at `pixel` in the window, which is over `point` in the scene.
pub fn grip_at(scene: Scene, pointer: Int, pixel: Vector, point: Vector) -> Grip? {
  star = try star_near(scene, point)
  Grip { pointer, star, press: Press { start: pixel }, offset: point - scene.lights[star].place }
}

pub fn Grip.has_moved(self) -> Bool { @press.gesture != :tap }

// The move to the whole hands that are nearest. There's none while the press may be a tap. That
// goes by `pixel`, since the scene can move under a pointer that keeps still.
pub fn Grip.drag_to(edit self, pixel: Vector, point: Vector) -> Edit? {
  @press.move_to(pixel)
  if not @has_moved() { return none }
  place = point - @offset
  :move_star(@star, place.x.round().to_int_clamped(), (-place.y).round().to_int_clamped())
}
