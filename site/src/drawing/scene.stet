// What's in the picture at one moment. A scene is plain data, so it can be tested without a canvas.
import ./brush { Color }
import ./camera { Camera }
import ./vector { Vector }

// A branch as it's drawn.
pub data Bone {
  branch: Int,
  foot: Vector,
  end: Vector,
  foot_width: F64,
  end_width: F64,
  color: Color,
}

// Whether a star that's still in its place has a tip within reach.
pub type Reach = caught | loose

// A star as it's drawn.
pub data Light { place: Vector, weight: Int, reach: Reach? = none }

pub data Scene {
  bones: List<Bone>,
  lights: List<Light>,
  figure: List<List<Int>>,
  camera: Camera = Camera {},
  // How far the far stars have come down, in hands.
  sunk: F64 = 0.0,
}
