// Turns the antlers' branches into shapes to draw.
import ../model/antlers { Branch }
import ./brush { rgb }
import ./scene { Bone }
import ./vector { Vector }

pub const ivory = rgb(238, 226, 200)

const point_width = 0.02

pub fn width_of(girth: F64) -> F64 { 0.06 + 0.125 * girth }

// A bone for each branch. It narrows to meet the thickest branch that grows from it, or to a point.
pub fn upright(branches: [Branch]) -> List<Bone> {
  var bones = List.filled_by(branches.size, index => Bone {
    branch: index,
    foot: Vector.of(branches[index].foot),
    end: Vector.of(branches[index].end),
    foot_width: 0.0,
    end_width: point_width,
    color: ivory,
  })

  for index, branch in reverse branches {
    full_width = width_of(F64(branch.shoot.girth))
    width = full_width - 0.45 * max(0.0, full_width - bones[index].end_width)
    bones[index].foot_width = width
    if branch.parent is some(parent) {
      bones[parent].end_width = max(bones[parent].end_width, width)
    }
  }

  bones
}
