// A slider that a finger can scroll past. The browser's own jumps to a finger as soon as it lands,
// so this one holds that value back until it's clear what the finger is doing.
import browser
import ../input/pressing { Press }

pub view Slider(position: Int, on.slide: Int, ...input) {
  var finger: Press? = none
  var held_back: Int? = none

  fn land(touch: TouchEvent) {
    landed = touch.changed_touches[0]
    @finger = Press(landed.client_x, landed.client_y)

    // This finger came down on a page that was still gliding, and only stops it.
    if not touch.cancelable { leave_to_scroll() }
  }

  fn leave_to_scroll() {
    if edit @finger is some(press) { press.gesture = :up_or_down }
  }

  fn follow(touch: TouchEvent) {
    if edit @finger is some(press) {
      moved = touch.changed_touches[0]
      press.move_to(moved.client_x, moved.client_y)
    }

    if @finger?.gesture == :sideways { pass_on() }
  }

  fn lift(touch: TouchEvent) {
    follow(touch)
    if @finger?.gesture == :tap { pass_on() }
    if touch.target_touches.is_empty() { forget() }
  }

  fn pass_on() { on.slide(@held_back.take() else return) }
  fn forget() { (@finger, @held_back) = (none, none) }

  fn offer(wanted: Int, handle: EventHandle) {
    if @finger is none or @finger?.gesture == :sideways { return on.slide(wanted) }
    @held_back = wanted
    slider = browser.event_of(handle)?.target?.as<HTMLInputElement>() else return
    slider.value = "{position}"
  }

  <input
    ...
    type="range"
    value={position}
    on.input={offer(value, event.handle)}
    on.touchstart={land(touch_of(event.handle))}
    on.touchmove={follow(touch_of(event.handle))}
    on.touchend={lift(touch_of(event.handle))}
    on.touchcancel={forget()}
    on.pointercancel={leave_to_scroll()}
  />
}

fn touch_of(handle: EventHandle) -> TouchEvent {
  browser.event_of(handle)?.as<TouchEvent>() else panic("only a touch's handler asks")
}
