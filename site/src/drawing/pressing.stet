// Tells a tap or a click from a drag, and a slide from a scroll.
import ./vector { Vector }

// A tap or a click may slip this many pixels.
const slip = 10.0

pub type Gesture = tap | sideways | up_or_down

// A finger or the mouse went down at `start`, which is in the window's pixels.
pub data Press { start: Vector, gesture: Gesture = :tap }

// It's a tap until it first goes further than a slip. Its direction then decides for good.
pub fn Press.move_to(edit self, pixel: Vector) {
  way = pixel - @start
  if @gesture != :tap or way.length() <= slip { return }
  @gesture = if way.y.abs() > way.x.abs() { :up_or_down } else { :sideways }
}
