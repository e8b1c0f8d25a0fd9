// A pair of antlers, as a tree of short branches that's paid for in whole units of bone.
import ./geometry { Point }

pub const max_girth = 8

// A branch's girth is also the number of units of bone in it.
pub type Girth = Int where 1 <= it <= max_girth

// `outward` is the way that this antler's headings turn as it leans away from the other.
pub table Side | outward: Int {
  left         | -1
  right        | 1
}

// Which way a line of branches went at its last fork. The main beam has never turned off.
pub type Course = beam | inner | outer

// What a branch hands on to those that grow from it.
pub data Shoot {
  side: Side,
  heading: Int,
  girth: Girth = 1,
  course: Course = :beam,
  // How many times its line has turned off at a fork.
  forks: Int = 0,
  // How many hands its line has grown since the last fork or the skull, counting this branch.
  length: Int = 1,
}

// A branch with no parent grows from the skull.
pub data Branch { parent: Int?, foot: Point, end: Point, shoot: Shoot }

pub type Antlers {
  pub readonly branches: List<Branch>,
  pub readonly ration: Int,
  pub readonly bone_left: Int,
}
  // Bone is never borrowed, made or lost.
  claim @bone_left >= 0
  claim @branches.sum(branch => branch.shoot.girth) + @bone_left == @ration
  // Every branch starts at the end of an older one, or on the skull.
  claim every index, branch in @branches {
    match branch.parent {
      some(parent) => 0 <= parent < index and branch.foot == @branches[parent].end
      none => branch.foot == Point { x: if branch.shoot.side == :left { -40 } else { 40 }, y: 0 }
    }
  }
  // It runs for one step along its heading.
  claim every branch in @branches { branch.end == branch.foot.step(branch.shoot.heading) }

pub fn Antlers.new(ration: Size) -> Antlers { Antlers { branches: [], ration, bone_left: ration } }

pub fn Antlers.bone_used(self) -> Int { @ration - @bone_left }

// Adds a branch, which is thinner than was asked if that's all the bone there is.
pub fn Antlers.sprout(edit self, parent: Int?, shoot: Shoot) {
  require @bone_left > 0
  require if parent is some(index) { 0 <= index < @branches.size }
  claim @ration == old @ration
  claim @bone_left == max(0, old @bone_left - shoot.girth)
  claim @branches.size == old @branches.size + 1
  claim @branches[..@branches.size - 1] == old @branches
  claim @branches[@branches.size - 1].parent == parent
  claim @branches[@branches.size - 1].shoot
    == Shoot { ..shoot, girth: min(shoot.girth, old @bone_left) }

  foot = if parent is some(index) { @branches[index].end } else { socket(shoot.side) }
  girth = min(shoot.girth, @bone_left)
  end = foot.step(shoot.heading)
  @branches.push(Branch { parent, foot, end, shoot: Shoot { ..shoot, girth } })
  @bone_left -= girth
}

pub fn Antlers.thicken(edit self, index: Int) {
  require @bone_left > 0
  require 0 <= index < @branches.size and @branches[index].shoot.girth < max_girth
  claim @ration == old @ration and @bone_left == old @bone_left - 1
  claim @branches.size == old @branches.size

  @branches[index].shoot.girth += 1
  @bone_left -= 1
}

// Where an antler leaves the skull.
fn socket(side: Side) -> Point { Point { x: 40 * side.outward, y: 0 } }

// A tip is a branch from which nothing has grown.
pub spec fn is_tip(antlers: Antlers, index: Int) -> Bool {
  0 <= index < antlers.branches.size and antlers.branches.all(branch => branch.parent != index)
}

pub spec fn is_oldest_first(positions: [Int]) -> Bool {
  every later in 0..positions.size {
    every earlier in 0..later { positions[earlier] < positions[later] }
  }
}

// The tips' positions in `branches`.
pub fn Antlers.tips(self) -> List<Int> {
  claim is_oldest_first(result)
  claim every tip in result { is_tip(self, tip) }
  claim every index in 0..@branches.size {
    if is_tip(self, index) { result.has(index) }
  }

  var is_parent = List.filled(@branches.size, false)
  for done, branch in @branches {
    invariant every index in 0..@branches.size {
      is_parent[index] == @branches[..done].any(other => other.parent == index)
    }

    if branch.parent is some(parent) { is_parent[parent] = true }
  }

  var tips = List<Int>()
  for index in 0..@branches.size {
    if not is_parent[index] { tips.push(index) }
  }

  tips
}

// Whether the way from a branch down to the skull passes through `ancestor`, or starts there.
pub spec fn descends(antlers: Antlers, index: Int, ancestor: Int) -> Bool {
  decreases max(index, 0)
  claim if result { ancestor <= index }

  branch = antlers.branches.get(index) else return false
  if index == ancestor { return true }
  parent = branch.parent else return false
  descends(antlers, parent, ancestor)
}

// Marks a branch and all that has grown from it.
pub fn Antlers.limb(self, root: Int) -> List<Bool> {
  claim result.size == @branches.size
  claim every index, is_marked in result { is_marked == descends(self, index, root) }

  var marks = List<Bool>()
  for index, branch in @branches {
    marks.push(index == root or (branch.parent is some(parent) and marks[parent]))
  }

  marks
}
