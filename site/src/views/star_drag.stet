// Dragging a star of the player's sky about the canvas. The sky is only previewed on the way, and
// the whole drag is one edit, which is made or refused where the star is dropped.
import browser
import ../changes
import ../drawing/vector { Vector }
import ../game
import ../input/dragging { Grip }
import ../input/pointing
import ../input/pressing { Press }
import ../model/hanging { Edit }
import ../model/rules { Rule }
import ../model/skies { Sky }
import ./viewport

var grip: Grip? = none

// A drag only lasts while these are as they were at the press.
data SkyAndRules { sky_id: Text?, sky: Sky?, rules: List<Rule> }

live sky_and_rules = SkyAndRules { sky_id: game.sky_id, sky: game.saved_sky, rules: game.rules }
var sky_and_rules_at_press: SkyAndRules? = none

// The id of the pointer that has hold of a star, if one has.
pub live holder: Int? = @grip?.pointer
pub live has_moved = @grip?.has_moved() else false

// Leaving a field makes its edit, and that has to come before `take_hold`. A finger that's beside
// the stars may only be scrolling, so it leaves the field alone.
pub fn finish_typing(down: browser.PointerEvent) {
  place = viewport.to_scene(Vector { x: down.offset_x, y: down.offset_y })
  is_beside_stars = pointing.star_to_pick_up(viewport.scene, place) is none
  if down.pointer_type == "touch" and is_beside_stars { return }
  if document.active_element?.as<HTMLInputElement>() is some(field) { field.blur() }
}

pub fn take_hold(event: PointerEvent) {
  if game.sky is none or event.button != 0 { return }
  press = Press(event.client_x, event.client_y)
  @grip = dragging.grip_at(viewport.scene, event.id, press, place_under(event))
  @sky_and_rules_at_press = @sky_and_rules
}

// Returns whether this pointer is dragging a star. Where that can't hang, the last preview stays.
pub fn follow(event: PointerEvent) -> Bool {
  wanted = drag_to(event) else return false
  if copy game.saved_sky is some(from) and changes.attempt(from, wanted) is some(moved) {
    game.show_preview(moved)
  }

  true
}

pub fn release(event: PointerEvent) {
  if @holder != event.id { return }
  wanted = drag_to(event)
  let_go()
  changes.edit_sky(wanted else return)
}

pub fn let_go() {
  @grip = none
  game.show_preview(none)
}

// An Undo or another tab's edit calls off a drag, and may have taken away its star.
task drop_stale_grip {
  restart on @sky_and_rules

  if @sky_and_rules != @sky_and_rules_at_press { let_go() }
}

// A finger that has hold of a star doesn't scroll the page, though two may still pinch it.
pub fn hold_page_still(handle: EventHandle) {
  touch = browser.event_of(handle)?.as<TouchEvent>() else return
  if @grip is not none and touch.touches.size == 1 { touch.prevent_default() }
}

fn drag_to(event: PointerEvent) -> Edit? {
  if edit @grip is some(held) and held.pointer == event.id {
    held.press.move_to(event.client_x, event.client_y)
    return held.drag_to(place_under(event))
  }

  none
}

fn place_under(event: PointerEvent) -> Vector {
  viewport.to_scene(Vector { x: event.x, y: event.y })
}
