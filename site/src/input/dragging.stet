// Where a star goes as it's dragged.
import ../drawing/scene { Scene }
import ../drawing/vector { Vector }
import ../model/hanging { Edit }
import ./pointing
import ./pressing { Press }

// A pointer has hold of a star, and took it `offset` from its middle.
pub data Grip { pointer: Int, star: Int, press: Press, offset: Vector }

// A pointer has made this press, over `point` in the scene.
pub fn grip_at(scene: Scene, pointer: Int, press: Press, point: Vector) -> Grip? {
  star = try pointing.star_to_pick_up(scene, point)
  Grip { pointer, star, press, offset: point - scene.lights[star].place }
}

pub fn Grip.has_moved(self) -> Bool { @press.gesture != :tap }

// The move to the whole hands that are nearest. There's none while the press may be a tap.
pub fn Grip.drag_to(self, point: Vector) -> Edit? {
  if not @has_moved() { return none }
  place = point - @offset
  :move_star(@star, place.x.round().to_int_clamped(), (-place.y).round().to_int_clamped())
}
