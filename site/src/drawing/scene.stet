// What's in the picture at one moment. A scene is plain data, so it can be tested without a canvas.
import ../replay/notes { Subject }
import ./brush { Color, rgb }
import ./camera { Camera }
import ./vector { Vector }

// A branch as it's drawn.
pub data Bone {
  branch: Int,
  foot: Vector,
  end: Vector,
  foot_width: F64,
  end_width: F64,
  color: Color,
  // How brightly the fork at its foot glows, from 0 to 1.
  glow: F64 = 0.0,
}

// Whether a star that's still in its place has a tip within reach.
pub type Reach = caught | loose

// A star as it's drawn. `fallen` runs from 0 in the sky to 1 on the ground.
pub data Light { place: Vector, weight: Int, reach: Reach? = none, fallen: F64 = 0.0 }

pub fn star_radius(weight: Int) -> F64 { 0.25 + 0.085 * F64(weight).sqrt() }

// How far a star's four points stick out from its middle.
pub fn point_radius(weight: Int) -> F64 { 2.5 * star_radius(weight) }

// The splinters of a crack, which fly out as `age` runs from 0 to 1.
pub data Burst { place: Vector, age: F64 }

// A few words that point at something, from above it or from below.
pub data Callout { place: Vector, text: Text, is_below: Bool = false }

pub data Scene {
  bones: List<Bone>,
  lights: List<Light>,
  figure: List<List<Int>>,
  // What has broken off, and is falling or lies in the grass.
  debris: List<Bone> = [],
  // The same branches, where they grew. They're shown faintly at the ending.
  ghosts: List<Bone> = [],
  // Whether heights are marked, as they are while the rules are being written.
  has_ruler: Bool = false,
  burst: Burst? = none,
  callouts: List<Callout> = [],
  camera: Camera = Camera {},
  // How far the far stars have come down, in hands.
  sunk: F64 = 0.0,
  // How bright the northern lights are, from 0 to 1. They come out for a sky that's held.
  aurora: F64 = 0.0,
}

// The branch that's being pointed at turns white.
pub fn Scene.with_chosen(take self, subject: Subject?) -> Scene {
  claim identical(result.lights, old @lights)

  for edit bone in @bones {
    if subject == :branch(bone.branch) { bone.color = rgb(255, 255, 255) }
  }

  self
}
