// Positions in the picture. They're in hands from the middle of the skull, with y running down as
// it does on a canvas.
import ../model/geometry { Point, hand }

pub data Vector { x: F64 = 0.0, y: F64 = 0.0 }
pub Vector is vector

pub fn Vector.of(point: Point) -> Vector {
  Vector { x: F64(point.x), y: -F64(point.y) } / F64(hand)
}

pub fn Vector.length(self) -> F64 { @x.hypot(@y) }
pub fn Vector.angle(self) -> F64 { @y.atan2(@x) }

// Clockwise, in radians.
pub fn Vector.rotated(self, angle: F64) -> Vector {
  (sin, cos) = (angle.sin(), angle.cos())
  Vector { x: @x * cos - @y * sin, y: @x * sin + @y * cos }
}

pub fn Vector.toward(self, other: Vector, share: F64) -> Vector { self + (other - self) * share }
