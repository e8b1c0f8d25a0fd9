import random
import test_tabs { BrowserTab, becomes_true, css, open_tab, wait }
import ../helpers {
  figures, fill, moves, new_sky, open_my_crown, open_phone, pick, pixel, settle, tally, title,
}

with test_tabs

fn point(tab: BrowserTab, across: F64, up: F64) {
  (x, y) = pixel(tab, across, up)
  tab.point_at(css("canvas"), x, y)
}

// In a new sky from the Crown, Haw is at (-2, 11), and Rowan at (-5, 13).
fn pick_up_haw() -> BrowserTab {
  tab = open_my_crown()
  point(tab, -2.0, 11.0)
  tab.pointer_down()
  tab
}

test "the antlers regrow as a star is dragged, and the whole drag is one step" {
  set_time_limit(2m)
  tab = pick_up_haw()
  point(tab, -8.2, 4.3)
  expect figures(tab, "Haw") == "-8 4 2" and tally(tab)[0] != "108 of 200"
  point(tab, -4.0, 12.0)
  expect figures(tab, "Haw") == "-8 4 2"
  expect tab.is_visible("Rowan and Haw must be at least 2 hands apart.")
  point(tab, -3.0, 13.0)
  tab.pointer_up()
  expect figures(tab, "Haw") == "-3 13 2" and tab.count(css(".complaint")) == 0
  tab.press("control+z")
  expect figures(tab, "Haw") == "-2 11 2" and tab.is_disabled("Undo")
  tab.click("Redo")
  tab.reload()
  expect moves(tab).size == 5
  tab.click("Stars")
  expect figures(tab, "Haw") == "-3 13 2"
}

test "a star that's dropped where it can't hang goes back, and the page says why" {
  (across, up, why) = each(
    (-4.0, 12.0, "Rowan and Haw must"),
    (-2.0, 14.0, "Stars hang from"),
    (12.0, 11.0, "Stars hang from"),
  )
  tab = pick_up_haw()
  point(tab, -2.0, 13.0)
  point(tab, across, up)
  tab.pointer_up()
  expect figures(tab, "Haw") == "-2 11 2" and tab.is_disabled("Undo")
  expect tab.has_text(css(".complaint"), why)
}

test "Escape calls off a drag" {
  tab = pick_up_haw()
  point(tab, 0.0, 5.0)
  tab.press("escape")
  tab.pointer_up()
  expect figures(tab, "Haw") == "-2 11 2" and tab.is_disabled("Undo")
}

test "a drag is called off if another tab changes the sky" {
  set_time_limit(2m)
  tab = pick_up_haw()
  point(tab, 0.0, 5.0)
  other = open_tab("/")
  for target in ["Stars", "Remove Ember"] { other.click(target) }
  point(tab, 0.0, 6.0)
  tab.pointer_up()
  expect figures(tab, "Haw") == "-2 11 2" and figures(tab, "Sloe") == "2 11 2"
}

test "a click on a fallen star leaves the replay open, and dragging it into the sky closes it" {
  tab = open_my_crown()
  settle(tab)
  point(tab, 8.0, -9.53)
  tab.pointer_down()
  tab.pointer_up()
  expect title(tab) == "Fallen: My sky" and tab.count(css(".complaint")) == 0
  tab.pointer_down()
  point(tab, 9.0, 5.0)
  expect title(tab) == "My sky"
  tab.pointer_up()
  expect figures(tab, "Cinder") == "9 5 2"
}

test "an autumn's stars can't be dragged" {
  tab = open_tab("/")
  point(tab, -2.0, 11.0)
  tab.pointer_down()
  point(tab, -8.0, 4.0)
  tab.pointer_up()
  expect tally(tab) == ["108 of 200", "6 of 6"] and tab.is_disabled("Undo")
}

test "on a phone, a finger drags a star from just beside it, unless the touch is interrupted" {
  set_time_limit(2m)
  tab = open_phone(height: 800)
  tab.visit("/")
  new_sky(tab)
  (from, to) = (pixel(tab, 9.0, 10.0), pixel(tab, 7.0, 4.0))
  for is_interrupted in [true, false] {
    tab.finger_down(css("canvas"), from.0, from.1)
    tab.finger_move(css("canvas"), to.0, to.1)
    if is_interrupted { tab.cancel_touch() } else { tab.finger_up() }
    expect figures(tab, "Cinder") == if is_interrupted { "8 10 2" } else { "6 4 2" }
  }
}

test "a tap that slips shows a star's figures and leaves it, but a drag may end one hand away" {
  set_time_limit(2m)
  (width, height) = each((390, 844), (360, 640), (844, 390))
  tab = open_phone(width: width, height: height)
  tab.visit("/")
  new_sky(tab)
  (x, y) = pixel(tab, -8.0, 10.0)
  tab.finger_down(css("canvas"), x, y)
  tab.finger_move(css("canvas"), x, y + 8.0)
  tab.finger_up()
  expect figures(tab, "Ember") == "-8 10 2" and tab.is_disabled("Undo")
  expect tab.is_visible("Ember, 2 stones")
  tab.finger_down(css("canvas"), x, y)
  for down in [y + 30.0, pixel(tab, -8.0, 9.0).1] { tab.finger_move(css("canvas"), x, down) }
  tab.finger_up()
  expect figures(tab, "Ember") == "-8 9 2"
}

// The mouse, or a finger on a phone, over the picture of my Crown.
data Hand { tab: BrowserTab, is_finger: Bool }

fn Hand.new(is_finger: Bool) -> Hand { Hand { tab: open_my_crown(on_phone: is_finger), is_finger } }

fn Hand.press(self, at: (F64, F64)) {
  if @is_finger { return @tab.finger_down(css("canvas"), at.0, at.1) }
  @move(at)
  @tab.pointer_down()
}

fn Hand.move(self, to: (F64, F64)) {
  if @is_finger { return @tab.finger_move(css("canvas"), to.0, to.1) }
  @tab.point_at(css("canvas"), to.0, to.1)
}

fn Hand.lift(self) {
  if @is_finger { @tab.finger_up() } else { @tab.pointer_up() }
}

test "a click or a tap while the replay zooms in moves no star, and the replay plays on" {
  set_time_limit(2m)
  hand = Hand(each(false, true))
  tab = hand.tab
  tab.set_frame_rate(20)
  tab.click("Let the sky settle")
  expect becomes_true(6s, () => title(tab) == "The first crack")
  wait(200ms)
  hand.press(pixel(tab, -8.0, 10.0))
  wait(100ms)
  hand.lift()
  expect figures(tab, "Ember") == "-8 10 2" and tab.is_disabled("Undo")
  tab.set_frame_rate(4)
  expect becomes_true(20s, () => title(tab) == "Fallen: My sky")
}

// A hand is about 6 pixels here. The presses land round the stars, which sink, fall and are zoomed
// past, and they slip any way, by up to 10 pixels.
test "a press is a drag only once it has gone over 10 pixels, whatever the picture is doing" {
  set_time_limit(3m)
  hand = Hand(each(false, true))
  tab = hand.tab
  tab.resize(844, 390)
  tab.set_frame_rate(5)
  stars = [(-8.0, 10.0), (-5.0, 13.0), (-2.0, 11.0), (2.0, 11.0), (5.0, 13.0), (8.0, 10.0)]
  var rng = random.new(1)
  for turn in 0..30 {
    if turn == 6 { tab.click("Let the sky settle") }
    (across, up) = stars[rng.below(stars.size)]
    (x, y) = pixel(tab, across, up - rng.float())
    (angle, slip) = (6.28 * rng.float(), 5.0 + 4.9 * rng.float())
    hand.press((x, y))
    hand.move((x + slip * angle.cos(), y + slip * angle.sin()))
    wait(300ms)
    hand.lift()
    expect tab.is_disabled("Undo") and tab.count(css(".complaint")) == 0
    expect tab.is_visible("Let the sky settle") == (turn < 6)
  }

  for target in ["Skip to the end", "Lift the sky"] { tab.click(target) }
  (x, y) = pixel(tab, -8.0, 10.0)
  for (down, ember) in [(10.0, "-8 10 2"), (11.0, "-8 8 2")] {
    hand.press((x, y.round()))
    hand.move((x, y.round() + down))
    hand.lift()
    expect figures(tab, "Ember") == ember
  }
}

// From one place in the sky to another, in hands across and up.
fn Hand.drag(self, from: (F64, F64), to: (F64, F64)) {
  @press(pixel(@tab, from.0, from.1))
  @move(pixel(@tab, to.0, to.1))
  @lift()
}

test "a pick, a name or a drag that changes nothing leaves nothing to undo" {
  set_time_limit(2m)
  hand = Hand(false)
  tab = hand.tab
  pick(tab, "Red deer")
  fill(tab, "Name", " My sky ")
  hand.press(pixel(tab, -8.0, 10.0))
  for up in [7.0, 10.0] { hand.move(pixel(tab, -8.0, up)) }
  hand.lift()
  expect tab.value("Name") == "My sky" and figures(tab, "Ember") == "-8 10 2"
  expect tab.is_disabled("Undo")
}

test "a star is picked up from further away than its note shows" {
  set_time_limit(2m)
  hand = Hand(false)
  tab = hand.tab
  hand.move(pixel(tab, -9.2, 10.0))
  expect tab.count(css(".note")) == 0
  for (across, ember) in [(-9.6, "-8 10 2"), (-9.2, "-8 7 2")] {
    hand.drag((across, 10.0), (across, 7.0))
    expect figures(tab, "Ember") == ember
  }
}

test "a drag after typing, without Enter, keeps both, as two steps" {
  set_time_limit(2m)
  hand = Hand(false)
  tab = hand.tab
  tab.type("Ration", "150")
  hand.drag((-8.0, 10.0), (-8.0, 7.0))
  expect tab.value("Ration") == "150" and figures(tab, "Ember") == "-8 7 2"
  tab.click("Undo")
  expect tab.value("Ration") == "150" and figures(tab, "Ember") == "-8 10 2"
  tab.click("Undo")
  expect tab.value("Ration") == "200"
  tab.type("Name", "Ring")
  hand.drag((8.0, 10.0), (8.0, 7.0))
  expect title(tab) == "Ring" and figures(tab, "Cinder") == "8 7 2"
}

// The sky's fields as they are, and then after each Undo.
fn versions(tab: BrowserTab) -> List<Text> {
  var seen = List<Text>()
  loop {
    seen.push("{title(tab)} {tally(tab)} {figures(tab, "Ember")} {figures(tab, "Cinder")}")
    if tab.is_disabled("Undo") { return seen }
    tab.click("Undo")
  }
}

test "whatever I've typed, a drag ends as if I had pressed Enter first" {
  set_time_limit(2m)
  is_finger = each(false, true)

  // One of these takes Ember from under the press, one moves it by less, and the last is refused.
  (field, text) = each(
    ("Name", "Ring"),
    ("Ration", "150"),
    ("Cinder, weight", "5"),
    ("Ember, up", "4"),
    ("Ember, across", "-9"),
    ("Ration", "7"),
  )
  hand = Hand(is_finger)
  var ends = List<List<Text>>()
  for is_entered in [true, false] {
    hand.tab.type(field, text)
    if is_entered { hand.tab.press("enter") }
    hand.drag((-8.0, 10.0), (-8.0, 7.0))
    ends.push(versions(hand.tab))
  }

  expect ends[1] == ends[0]
}

test "an Undo calls off a drag, whatever it undoes" {
  set_time_limit(2m)
  hand = Hand(false)
  tab = hand.tab
  match each("typing", "a sky's edit", "a pick") {
    "typing" => tab.type("Ration", "150")
    "a sky's edit" => tab.click("Add a star")
    else => pick(tab, "Oak")
  }

  hand.press(pixel(tab, -8.0, 10.0))
  hand.move(pixel(tab, -8.0, 7.0))
  expect figures(tab, "Ember") == "-8 7 2"
  tab.press("control+z")
  hand.lift()
  expect figures(tab, "Ember") == "-8 10 2" and tab.is_disabled("Undo")
}
