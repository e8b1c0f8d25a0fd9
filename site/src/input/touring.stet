// The order in which the arrow keys visit what's in a scene.
import ../drawing/scene { Scene }
import ../model/antlers { Branch }
import ../replay/notes { Subject }

pub fn stars(scene: Scene) -> List<Subject> {
  left_to_right = List
    .filled_by(scene.lights.size, index => index)
    .sorted_by(index => scene.lights[index].place.x.ordered_bits())
  left_to_right.map(index => Subject.star(index))
}

// Each limb is followed to its tip before the next is begun.
pub fn limbs(scene: Scene, branches: [Branch]) -> List<Subject> {
  var ways_up = List<List<Int>>()
  for index, branch in branches {
    ways_up.push((branch.parent.map(parent => ways_up[parent]) else []) + [index])
  }

  scene.bones.sorted_by(bone => ways_up[bone.branch][..]).map(bone => Subject.branch(bone.branch))
}

// A tour goes round and round, and is joined at its start.
pub fn next(tour: [Subject], from: Subject?) -> Subject? {
  at = tour.find_where(subject => subject == from) else return tour.first()
  tour[(at + 1) % tour.size]
}

pub fn previous(tour: [Subject], from: Subject?) -> Subject? { next(tour.reversed(), from) }
