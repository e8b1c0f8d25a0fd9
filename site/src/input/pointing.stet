// Finds what's under the pointer.
import ../drawing/scene { Bone, Light, Scene, star_radius }
import ../drawing/vector { Vector }
import ../replay/notes { Subject }

// A branch is found from this far away, in hands, since a tine is too thin to hit exactly.
const branch_leeway = 0.5

// A star is picked up from this far away, since on a phone it's smaller than a finger.
const pick_up_leeway = 1.4

// What to show a note for. A star is drawn over the branches, so it comes first, and of stars that
// tie, so does the last to be painted.
pub fn subject_at(scene: Scene, point: Vector) -> Subject? {
  stars = nearest_stars(scene.lights, point, light => 1.3 * star_radius(light.weight))
  if stars.last() is some(index) { return :star(index) }
  bone = try scene.bones.min_by(it => distance_to(it, point).ordered_bits())
  if distance_to(bone, point) <= branch_leeway { :branch(bone.branch) } else { none }
}

// Of stars that tie, a drag takes the first, unless another is painted right over it.
pub fn star_to_pick_up(scene: Scene, point: Vector) -> Int? {
  first = try nearest_stars(scene.lights, point, _ => pick_up_leeway).first()
  scene.lights.find_last_where(light => light.place == scene.lights[first].place)
}

// The middle of a star or a branch, unless it has gone from the scene.
pub fn place_of(scene: Scene, subject: Subject) -> Vector? {
  match subject {
    :star(index) => scene.lights.get(index)?.place
    :branch(index) => {
      bone = try scene.bones.first_where(it => it.branch == index)
      bone.foot.toward(bone.end, 0.5)
    }
  }
}

// Of the stars that are within their `leeway` of a point, the nearest and any that tie with it.
fn nearest_stars(lights: [Light], point: Vector, leeway: fn(Light) -> F64) -> List<Int> {
  var stars = List<Int>(), nearest = F64.infinity()
  for index, light in lights {
    gap = (light.place - point).length()
    if not (gap <= leeway(light) and gap <= nearest) { continue }
    if gap < nearest { stars.clear() }
    stars.push(index)
    nearest = gap
  }

  stars
}

// This leaves out the very ends of the bone, which it shares with its neighbors.
fn distance_to(bone: Bone, point: Vector) -> F64 {
  offset = (point - bone.foot.toward(bone.end, 0.5)).rotated(-(bone.end - bone.foot).angle())
  max(0.0, offset.x.abs() - 0.4).hypot(offset.y)
}
