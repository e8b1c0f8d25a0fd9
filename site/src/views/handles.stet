// extra/sortable lifts a row as soon as a finger moves on its handle, though that finger may only
// mean to scroll. So its moves are hidden from the list, unless it first rests there.
import browser
import ../input/pressing { Press }

const rest = 300ms

var hidden: Press? = none

// These listen at the window, to come before the list's own listeners.
pub fn let_swipes_pass() {
  window.on_pointerdown(event => land(event), capture: true)
  window.on_pointermove(event => hide(event), capture: true)
}

action land(event: browser.PointerEvent) {
  restart if running

  @hidden = none
  handle = event.target?.as<Element>()?.closest(".sortable-handle")
  if handle is none or event.pointer_type != "touch" { return }
  @hidden = Press(event.client_x, event.client_y)
  await sleep(rest)
  if @hidden?.gesture == :tap { @hidden = none }
}

fn hide(event: browser.PointerEvent) {
  if event.pointer_type == "touch" and edit @hidden is some(press) {
    press.move_to(event.client_x, event.client_y)
    event.stop_immediate_propagation()
  }
}
