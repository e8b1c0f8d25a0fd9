// Finds what's under the pointer.
import ../replay/notes { Subject }
import ./scene { Bone, Light, Scene, star_radius }
import ./vector { Vector }

// A branch is found from this far away, in hands, since a tine is too thin to hit exactly.
const leeway = 0.5

// A star is drawn over the branches, so it comes first.
pub fn subject_at(scene: Scene, point: Vector) -> Subject? {
  if star_at(scene.lights, point) is some(index) { return :star(index) }
  bone = try scene.bones.min_by(it => distance_to(it, point).ordered_bits())
  if distance_to(bone, point) <= leeway { :branch(bone.branch) } else { none }
}

// The middle of a star or a branch, unless it has gone from the scene.
pub fn place_of(scene: Scene, subject: Subject) -> Vector? {
  match subject {
    :star(index) => scene.lights.get(index)?.place
    :branch(index) => {
      bone = try scene.bones.first_where(it => it.branch == index)
      bone.foot.toward(bone.end, 0.5)
    }
  }
}

// Stars can overlap, so this takes the nearest, or the last to be painted of those that tie.
fn star_at(lights: [Light], point: Vector) -> Int? {
  var star: Int? = none, nearest = 0.0
  for index, light in lights {
    gap = (light.place - point).length()
    if gap <= 1.3 * star_radius(light.weight) and (star is none or gap <= nearest) {
      (star, nearest) = (index, gap)
    }
  }

  star
}

// This leaves out the very ends of the bone, which it shares with its neighbors.
fn distance_to(bone: Bone, point: Vector) -> F64 {
  offset = (point - bone.foot.toward(bone.end, 0.5)).rotated(-(bone.end - bone.foot).angle())
  max(0.0, offset.x.abs() - 0.4).hypot(offset.y)
}
