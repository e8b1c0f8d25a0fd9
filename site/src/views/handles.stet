// extra/sortable lifts a row as soon as a finger moves on its handle, though that finger may only
// mean to scroll. So its moves are hidden from the list, unless it first rests there.
import browser
import ../drawing/pressing { Press }
import ../drawing/vector { Vector }

const rest = 300ms

var hidden: Press? = none

// These listen at the window, to come before the list's own listeners.
pub fn let_swipes_pass() {
  window.on_pointerdown(event => land(event), capture: true)
  window.on_pointermove(event => hide(event), capture: true)
}

action land(event: browser.PointerEvent) {
  restart if running

  @hidden = none
  handle = event.target?.as<Element>()?.closest(".sortable-handle")
  if handle is none or event.pointer_type != "touch" { return }
  @hidden = Press { start: pixel_of(event) }
  await sleep(rest)
  if @hidden?.gesture == :tap { @hidden = none }
}

fn hide(event: browser.PointerEvent) {
  if event.pointer_type == "touch" and edit @hidden is some(press) {
    press.move_to(pixel_of(event))
    event.stop_immediate_propagation()
  }
}

fn pixel_of(event: browser.PointerEvent) -> Vector {
  Vector { x: event.client_x, y: event.client_y }
}
