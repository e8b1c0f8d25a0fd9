// Tells a tap or a click from a drag, and a slide from a scroll. It measures in the window, as an
// event's `client_x` and `client_y` do, since the page or the scene can move under a pointer that
// keeps still.

// A tap or a click may slip this many of the window's pixels.
const slip = 10.0

pub type Gesture = tap | sideways | up_or_down

// A finger or the mouse that's down, and where it landed.
pub type Press { start_x: F64, start_y: F64, pub gesture: Gesture = :tap }

pub fn Press.new(client_x: F64, client_y: F64) -> Press {
  Press { start_x: client_x, start_y: client_y }
}

// It's a tap until it first goes further than a slip. Its direction then decides for good.
pub fn Press.move_to(edit self, client_x: F64, client_y: F64) {
  (across, down) = (client_x - @start_x, client_y - @start_y)
  if @gesture != :tap or across.hypot(down) <= slip { return }
  @gesture = if down.abs() > across.abs() { :up_or_down } else { :sideways }
}
