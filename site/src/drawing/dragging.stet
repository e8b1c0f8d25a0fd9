// Where a star goes as it's dragged.
import ../model/hanging { Edit }
import ./scene { Scene }
import ./vector { Vector }

// A star is picked up from this far away, in hands, since on a phone it's smaller than a finger.
const leeway = 1.4

// A pointer has hold of a star. It took hold at `start`, which was `offset` from the star's middle.
pub data Grip { pointer: Int, star: Int, start: Vector, offset: Vector, has_moved: Bool = false }

pub fn grip_at(scene: Scene, pointer: Int, point: Vector) -> Grip? {
  nearest = try scene.lights.min_by(light => (light.place - point).length().ordered_bits())
  offset = point - nearest.place
  if offset.length() > leeway { return none }
  star = try scene.lights.find_last_where(light => light.place == nearest.place)
  Grip { pointer, star, start: point, offset }
}

// The move to the whole hands that are nearest. There's none until the pointer has gone half a
// hand, since up to then it may only be pointing.
pub fn Grip.drag_to(edit self, point: Vector) -> Edit? {
  if (point - @start).length() >= 0.5 { @has_moved = true }
  if not @has_moved { return none }
  place = point - @offset
  :move_star(@star, place.x.round().to_int_clamped(), (-place.y).round().to_int_clamped())
}
