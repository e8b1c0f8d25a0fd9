// What a finger does to the page, on a phone.
import random
import test_tabs { BrowserTab, css, wait }
import ./helpers {
  caption, figures, link_to, moves, open_my_crown, open_phone, open_with_rules, pixel, settle,
  tally, title,
}
import ./model/samples { fork_text }

with test_tabs

const fork = "Rule 3, move, amount"

fn scrolled(tab: BrowserTab) -> F64 { -tab.bounding_box(css("html")).y }

// Scrolls until this height on the page is near the foot of the screen, or as near as it can get.
fn bring(tab: BrowserTab, y: F64) { tab.scroll_by(css("canvas"), 0.0, y - scrolled(tab) - 750.0) }

// Puts a finger this share of the way along the target, moves it, and lifts it. Returns how far the
// page scrolled.
fn swipe(tab: BrowserTab, target: Str, share: F64, across: F64, down: F64) -> F64 {
  bring(tab, scrolled(tab) + tab.bounding_box(target).y)
  box = tab.bounding_box(target)
  (x, y, before) = (share * box.width, box.height / 2.0, scrolled(tab))
  tab.finger_down(target, x, y)
  if across != 0.0 or down != 0.0 { tab.finger_move(target, x + across, y + down) }
  tab.finger_up()
  scrolled(tab) - before
}

test "a swipe up from a slider scrolls, and leaves my rules and Undo alone" {
  set_time_limit(2m)
  tab = open_with_rules(fork_text, on_phone: true)
  expect swipe(tab, fork, 0.8, 0.0, -150.0) > 100.0
  expect tab.value(fork) == "31" and tally(tab)[0] == "120 of 200" and tab.is_disabled("Undo")
  tab.type(fork, "32")
  expect swipe(tab, fork, 0.8, 0.0, -150.0) > 100.0
  expect tab.value(fork) == "32" and tally(tab)[0] == "124 of 200"
  tab.click("Undo")
  expect tab.value(fork) == "31"
  tab.click("Redo")
  tab.reload()
  expect tab.value(fork) == "32"
}

test "scrolling through a friend's rules leaves them borrowed, and a sideways drag still slides" {
  set_time_limit(2m)
  tab = open_phone()
  tab.visit(link_to(1, fork_text))
  expect swipe(tab, "Rule 4, move, amount", 0.05, 0.0, -150.0) > 0.0
  settle(tab)
  expect title(tab) == "The Crown is held" and tab.count(css(".award")) == 0
  expect caption(tab).starts_with("All 6 stars rest on 120 units of bone. These rules are borrowed")
  tab.click("Lift the sky")
  _ = swipe(tab, fork, 0.3, 130.0, 0.0)
  expect tab.value(fork) == "90"
}

test "a slanting swipe scrolls if it's more up than sideways, and otherwise slides" {
  set_time_limit(2m)
  tab = open_with_rules(fork_text, on_phone: true)
  expect swipe(tab, fork, 0.8, -55.0, -60.0) > 0.0 and tab.value(fork) == "31"
  expect swipe(tab, fork, 0.8, -60.0, -55.0) == 0.0 and tab.value(fork) == "44"
  tab.click("Undo")
  expect tab.value(fork) == "31" and tab.is_disabled("Undo")
}

test "a slider stays put under a finger until that taps it, and the keys and the mouse still work" {
  set_time_limit(2m)
  tab = open_with_rules(fork_text, on_phone: true)
  _ = swipe(tab, fork, 0.8, 0.0, -150.0)
  box = tab.bounding_box(fork)
  for is_interrupted in [true, false] {
    tab.finger_down(fork, 0.8 * box.width, 10.0)
    tab.finger_move(fork, 0.8 * box.width, 18.0)
    expect tab.value(fork) == "31"
    if is_interrupted { tab.cancel_touch() } else { tab.finger_up() }
  }

  expect tab.value(fork) == "75"
  tab.press_in(fork, "left")
  expect tab.value(fork) == "74"
  tab.point_at(fork, box.width - 1.0, 10.0)
  tab.pointer_down()
  expect tab.texts(css(".amount")).has("90°")
}

test "a finger still moves a rule, by resting on its handle or by tapping it and then a place" {
  set_time_limit(2m)
  tab = open_with_rules(fork_text, on_phone: true)
  handle = "Move thicken"
  bring(tab, scrolled(tab) + tab.bounding_box(handle).y)
  tab.finger_down(handle, 10.0, 10.0)
  wait(400ms)
  tab.finger_move(handle, 10.0, -190.0)
  tab.finger_up()
  wait(1s)
  expect moves(tab) == ["thicken", "rest", "fork", "seek"]
  for target in ["Move rest", handle] { tab.tap(target) }
  expect moves(tab) == ["rest", "thicken", "fork", "seek"]
}

test "a finger on a star drags it and doesn't scroll, and a pinch there moves no star" {
  set_time_limit(2m)
  tab = open_my_crown(rules: fork_text, on_phone: true)
  (x, y) = pixel(tab, -8.0, 10.0)
  tab.finger_down(css("canvas"), x, y)
  tab.finger_move(css("canvas"), x, pixel(tab, -8.0, 13.0).1)
  tab.finger_up()
  expect figures(tab, "Ember") == "-8 13 2" and scrolled(tab) == 0.0
  tab.press("control+z")
  tab.finger_down(css("canvas"), x, y)
  tab.finger_down(css("canvas"), x + 100.0, y - 40.0, finger: 2)
  tab.finger_move(css("canvas"), x - 20.0, y + 80.0)
  for finger in [1, 2] { tab.finger_up(finger: finger) }
  expect figures(tab, "Ember") == "-8 10 2"
}

test "a swipe from the picture doesn't enter what I've half typed" {
  set_time_limit(2m)
  tab = open_my_crown(rules: fork_text, on_phone: true)
  tab.type("Ration", "25")
  expect swipe(tab, css("canvas"), 0.5, 0.0, -100.0) > 0.0 and tab.is_disabled("Undo")
}

// All that the page shows and all that it has saved.
fn everything(tab: BrowserTab) -> List<Text> {
  [tab.screen()] + tab.stored_keys(:local).map(key => tab.stored(:local, key) else "")
}

// This finds the controls for itself, so it also covers any that are added later.
test "a swipe up or down only scrolls, wherever it starts" {
  set_time_limit(4m)
  tab = open_my_crown(rules: fork_text, on_phone: true)
  part = each("Rules", "Stars")
  for target in [part, "Let the sky settle", "Pause"] { tab.click(target) }
  before = everything(tab)
  var rng = random.new(1)
  top = scrolled(tab)
  for box in tab.bounding_boxes(css("canvas, input, select, button")) {
    // These are measured from the top of the page. The last autumns are off its side.
    (x, y) = (box.x + (0.1 + 0.8 * rng.float()) * box.width, top + box.y + 0.6 * box.height)
    if x >= 390.0 { continue }
    bring(tab, y)
    from = scrolled(tab)

    // It goes a way that the page has room to, stays on the screen, and may slant by almost 45°.
    down = if from > 0.0 { min(80.0, from + 843.0 - y) } else { -min(80.0, y) }
    tab.finger_down(css("html"), x, y)
    tab.finger_move(css("html"), (x + (1.8 * rng.float() - 0.9) * down).clamp(0.0, 389.0), y + down)
    tab.finger_up()
    expect scrolled(tab) != from and everything(tab) == before
  }
}
