import test_tabs { BrowserTab, TestColor, css, open_tab }
import ../helpers {
  caption, color_at, fill, new_sky, open_my_crown, open_phone, open_with_rules, pixel, settle,
  title,
}
import ../model/autumns { autumns }
import ../model/patterns { first_rules }
import ../model/samples { parsed, twin_text }
import ../model/trial { Trial, harmless_first_crack, tried }
import ../replay/notes { Subject }
import ../replay/timeline { Event }

with test_tabs

fn is_ivory(color: TestColor) -> Bool { color.r > 200 and color.g > 190 and color.b > 160 }
fn is_pink(color: TestColor) -> Bool { color.r > 220 and color.g < 110 and color.b > 150 }
fn is_orange(color: TestColor) -> Bool { color.r > 220 and 120 < color.g < 190 and color.b < 120 }
fn is_golden(color: TestColor) -> Bool { color.r > 230 and color.r > color.b + 20 }
fn is_frosty(color: TestColor) -> Bool { color.b > 230 and color.b > color.r + 20 }

// The middle of the right antler's first branch is at (0.79, 0.32).
test "a branch is ivory until it's loaded, and then has the color of its bending" {
  tab = open_tab("/")
  expect is_ivory(color_at(tab, 0.79, 0.32))
  tab.click("Let the sky settle")
  for _ in 0..3 { tab.click("Step forward") }
  expect is_pink(color_at(tab, 0.79, 0.32))

  // 175% at girth 2 becomes 78% at girth 3.
  tab.type("Rule 2, condition 2, amount", "3")
  settle(tab)
  expect is_orange(color_at(tab, 0.79, 0.32))
}

// Cinder is at (8, 10), and these points are on its disc, just beside its number.
test "a star is gold while it has a tip within reach, and frosty when it's loose" {
  tab = open_tab("/")
  expect is_golden(color_at(tab, 8.26, 10.0))
  tab.click("Delete rule 4")
  tab.click("Delete rule 4")
  expect is_frosty(color_at(tab, 8.26, 10.0))
}

// How many strokes of ink are crossed on the way down through the middle of a star's disc.
fn strokes_on(tab: BrowserTab, across: F64, up: F64) -> Int {
  (x, top) = pixel(tab, across, up + 0.3)
  (_, bottom) = pixel(tab, across, up - 0.3)
  var strokes = 0, was_ink = false, y = top
  while y < bottom {
    is_ink = tab.color_at(css("canvas"), x, y).r < 140
    if is_ink and not was_ink { strokes += 1 }
    was_ink = is_ink
    y += 1.0
  }

  strokes
}

// In any plain typeface, that line runs along the stem of a 1, and crosses a 2 three times.
test "the first autumn's stars have their ones and twos painted on them" {
  set_time_limit(2m)
  tab = open_tab("/")
  tab.resize(2000, 1600)
  places = [(-8.0, 10.0), (-5.0, 13.0), (-2.0, 11.0), (2.0, 11.0), (5.0, 13.0), (8.0, 10.0)]
  expect places.map(((across, up)) => strokes_on(tab, across, up)) == [3, 1, 3, 3, 1, 3]
}

test "after a collapse the antlers are gone, and the stars lie in the grass" {
  tab = open_tab("/")
  expect not is_frosty(color_at(tab, 8.26, -9.53))
  settle(tab)
  expect not is_ivory(color_at(tab, 0.79, 0.32)) and not is_pink(color_at(tab, 0.79, 0.32))
  expect not is_golden(color_at(tab, 8.26, 10.0))
  expect is_frosty(color_at(tab, 8.26, -9.53))
}

test "all of Leader lies in the picture, on a desk and on a phone" {
  set_time_limit(2m)
  tab = open_tab("/")
  tab.resize(each(1280, 390), 800)
  tab.click("Geese")
  settle(tab)

  // Going down the middle of the picture, its lower point ends before the last rows.
  box = tab.bounding_box(css("canvas"))
  column = List.filled_by(
    30,
    up => tab.color_at(css("canvas"), box.width / 2.0, box.height - 1.0 - F64(up)),
  )
  expect column.any(is_frosty) and column[..3].all(it => it.b < 90)
}

test "a star's reach is shaded out to two hands" {
  tab = open_tab("/")
  expect color_at(tab, 9.55, 9.0).r >= color_at(tab, 9.95, 9.0).r + 10
}

test "a star's reach isn't shaded above it" {
  tab = open_tab("/")
  expect (color_at(tab, 9.55, 11.0).r - color_at(tab, 9.95, 11.0).r).abs() < 5
}

// Whether the ruler has a long tick at this height. One may fall across two rows of pixels.
fn has_tick(tab: BrowserTab, up: F64) -> Bool {
  (x, y) = (tab.bounding_box(css("canvas")).width - 6.0, pixel(tab, 0.0, up).1)
  [y - 0.5, y + 0.5].any(row => tab.color_at(css("canvas"), x, row).g > 90)
}

test "the ruler marks even heights while the rules are being written" {
  tab = open_tab("/")
  expect has_tick(tab, 10.0) and not has_tick(tab, 9.0)
  settle(tab)
  expect not has_tick(tab, 10.0)
}

// Whether any pale bone crosses a line down through the grass.
fn has_debris(tab: BrowserTab, across: F64) -> Bool {
  List.filled_by(20, step => color_at(tab, across, -8.2 - 0.05 * F64(step))).any(it => it.r > 100)
}

test "both broken antlers lie in the grass" {
  tab = open_tab("/")
  expect not has_debris(tab, -10.5) and not has_debris(tab, 10.5)
  settle(tab)
  expect has_debris(tab, -10.5) and has_debris(tab, 10.5)
}

test "the first crack has a white label with dark writing above it" {
  tab = open_tab("/")
  settle(tab)
  (x, y) = pixel(tab, -0.4, 0.0)
  row = List.filled_by(30, step => tab.color_at(css("canvas"), x - 30.0 + F64(step), y - 42.0))
  expect row.any(it => it.g > 240) and row.any(it => it.r < 70)
}

// Whether a white ring, 15 pixels in radius, goes round this place.
fn is_ringed(tab: BrowserTab, across: F64, up: F64) -> Bool {
  (x, y) = pixel(tab, across, up)
  [-15.0, 15.0].all(
    side => [-1.0, 0.0, 1.0].any(near => tab.color_at(css("canvas"), x + side + near, y).b > 220)
  )
}

test "at the ending, both broken antlers show faintly where they grew, with the ring on its tine" {
  set_time_limit(2m)
  trial = Trial(autumns[1].puzzle(), first_rules)
  tine = trial.branches()[trial.crack(0)]
  tab = open_tab("/")
  tab.click("Geese")
  settle(tab)
  expect is_ringed(tab, F64(tine.foot.x) / 100.0, F64(tine.foot.y) / 100.0)
  places = [(-1.5, 1.0), (1.5, 1.0), (F64(tine.end.x) / 100.0, F64(tine.end.y) / 100.0)]
  shown = places.map(((across, up)) => color_at(tab, across, up))
  tab.click("Step back")
  for index, (across, up) in places {
    expect shown[index].b > color_at(tab, across, up).b + 20 and not is_ivory(shown[index])
  }
}

test "a later crack that the advice blames is ringed too" {
  tab = open_tab("/?autumn=4&rules={harmless_first_crack}")
  settle(tab)
  expect is_ringed(tab, 0.4, 0.0)
}

test "the key to the colors comes with the weight" {
  tab = open_tab("/")
  expect tab.count(css(".legend")) == 0
  settle(tab)
  expect tab.texts(css(".legend span")) == ["0%", "25%", "50%", "75%", "100%", "breaks"]
}

fn note_at(tab: BrowserTab, across: F64, up: F64) -> List<Text> {
  (x, y) = pixel(tab, across, up)
  tab.point_at(css("canvas"), x, y)
  tab.texts(css(".note > *"))
}

test "pointing at a branch or a star gives its figures" {
  tab = open_tab("/")
  expect note_at(tab, 1.5, 1.0) == [
    "Main beam, grown by rule 4",
    "Girth 2 · length 2 · forks 0",
    "Height 1.36 · spread 1.86 · lean 44°",
  ]
  expect note_at(tab, -5.0, 13.0)
    == ["Rowan, 1 stone", "Height 13 · spread 5", "Has a tip within reach"]
  expect note_at(tab, 10.0, 2.0).is_empty()
}

test "a loaded branch gives its weight and its bending" {
  tab = open_tab("/")
  tab.click("Let the sky settle")
  for _ in 0..3 { tab.click("Step forward") }

  // Stars of 2, 1 and 2 stones rest 2.15, 4.64 and 6.01 hands out from the foot of the bud.
  note = note_at(tab, 0.79, 0.32)
  expect note[0] == "Main beam, the bud"
  expect note[3..] == ["Carries 5 stones", "Bending 20.96 · strength 12 · 175%"]
  tab.click("Skip to the end")
  expect note_at(tab, 0.79, 0.32).is_empty()
  expect note_at(tab, 8.0, -9.53) == ["Cinder, 2 stones", "Fallen"]
}

test "a rule's own branches are picked out while it's pointed at" {
  tab = open_tab("/")
  tab.hover("Delete rule 4")
  expect is_ivory(color_at(tab, 0.79, 0.32)) and not is_ivory(color_at(tab, 1.51, 1.0))
  tab.hover("Delete rule 2")
  expect not is_ivory(color_at(tab, 0.79, 0.32)) and is_ivory(color_at(tab, 1.51, 1.0))
  tab.hover("Patterns")
  expect is_ivory(color_at(tab, 0.79, 0.32))
}

test "a tapped star keeps its note after the finger lifts" {
  tab = open_phone(width: 1280, height: 800)
  tab.visit("/")
  (x, y) = pixel(tab, 8.0, 10.0)
  tab.finger_down(css("canvas"), x, y)
  tab.finger_up()
  expect tab.is_visible("Cinder, 2 stones")
}

fn note_after(tab: BrowserTab, key: Str) -> List<Text> {
  tab.press(key)
  tab.texts(css(".note > *"))
}

test "the arrow keys give a star's or a branch's figures, beside it" {
  tab = open_tab("/")
  tab.focus("Crown")
  for _ in 0..5 {
    if not tab.is_focused(css("canvas")) { tab.press("tab") }
  }

  expect tab.is_focused(css("canvas"))
  expect note_after(tab, "right")[0] == "Ember, 2 stones"
  expect note_after(tab, "right")
    == ["Rowan, 1 stone", "Height 13 · spread 5", "Has a tip within reach"]
  (_, y) = pixel(tab, -5.0, 13.0)
  expect 0.0 < tab.bounding_box(css(".note")).y - tab.bounding_box(css("canvas")).y - y < 40.0
  expect note_after(tab, "left")[0] == "Ember, 2 stones"
  expect note_after(tab, "up")[0] == "Main beam, the bud"
  expect note_after(tab, "up")[2] == "Height 1.36 · spread 1.86 · lean 44°"
  expect note_after(tab, "down")[0] == "Main beam, the bud"
  expect note_after(tab, "tab").is_empty()
}

test "the keys reach the note of every star and standing branch, before and during a replay" {
  set_time_limit(2m)
  rules = "if forked 2 then rest, if left and thinner 3 then thicken, fork 20"
  trial = tried(6, rules)
  expect trial.crack_count() > 0 and trial.last_stage().standing.any(stands => stands)
  moments: List<(Int, Event?, Int)> = [(0, none, 0), (4, :cracking(0), 0), (5, :falling(0), 1)]
  (steps, event, stage) = moments[each(0..3)]
  tab = open_tab("/?autumn=7&rules={rules}")
  if steps > 0 { tab.click("Let the sky settle") }
  for _ in 0..steps { tab.click("Step forward") }
  tab.focus(css("canvas"))

  var subjects = List.filled_by(9, star => Subject.star(star))
  for branch, stands in trial.stages[stage].standing {
    if stands { subjects.push(:branch(branch)) }
  }

  wanted = subjects.map(subject => {
    note = notes.describe(trial, parsed(rules), event, subject)
    "{note.title}, {note.lines.join(", ")}"
  })

  found = subjects.map(it => note_after(tab, if it is :star(_) { "left" } else { "up" }).join(", "))
  expect found.sorted() == wanted.sorted()
}

test "a branch that the keys chose has its note in the picture, until an Undo takes it away" {
  tab = open_tab("/?autumn=1&rules=if%20below%206%20then%20bend_up%2060")
  tab.click("Remove Rule 1, condition 1")
  tab.focus(css("canvas"))
  expect note_after(tab, "down")[1] == "Girth 1 · length 100 · forks 0"
  expect tab.bounding_box(css(".note")).y >= tab.bounding_box(css("canvas")).y
  expect note_after(tab, "control+z").is_empty()
  expect note_after(tab, "up")[0] == "Main beam, the bud"
}

test "two stars of mine share a tip, where both can be read, until one is a stone heavier" {
  set_time_limit(2m)
  tab = open_my_crown(rules: twin_text)
  for name in ["Haw", "Sloe", "Bramble", "Cinder"] { tab.click("Remove {name}") }
  fill(tab, "Ration", "60")
  for (number, name, across, weight) in [(1, "Castor", "4", "4"), (2, "Pollux", "6", "2")] {
    fill(tab, "Star {number}, name", name)
    for (field, typed) in [("across", across), ("up", "5"), ("weight", weight)] {
      fill(tab, "{name}, {field}", typed)
    }
  }

  settle(tab)
  expect title(tab) == "Held: My sky" and caption(tab).starts_with("Both stars rest on 36 units")
  expect note_at(tab, 4.6, 4.5) == ["Castor, 4 stones", "Resting on a tip"]
  expect note_at(tab, 4.6, 5.3) == ["Pollux, 2 stones", "Resting on a tip"]
  beam = note_at(tab, 0.79, 0.32)
  expect beam[3] == "Carries 6 stones" and beam[4].ends_with(" 90%")

  fill(tab, "Pollux, weight", "3")
  tab.click("Let the sky settle")
  for _ in 0..4 { tab.click("Step forward") }
  expect caption(tab) == "The right beam, at the skull, is bent to 105% of what it can bear."
  tab.click("Skip to the end")
  expect caption(tab).starts_with("2 of 2 stars fell.")
}

test "stars that fall from the four corners lie in the picture, clear of the key to the colors" {
  set_time_limit(2m)
  tab = open_with_rules("")
  tab.resize(each(1280, 390), 800)
  new_sky(tab)
  corners = [("Ember", -11, 3), ("Cinder", 11, 3), ("Rowan", -11, 13), ("Bramble", 11, 13)]
  for (name, across, up) in corners {
    fill(tab, "{name}, across", "{across}")
    fill(tab, "{name}, up", "{up}")
  }

  settle(tab)
  tab.focus(css("canvas"))
  for (name, across, up) in corners {
    // The highest land 8.45 hands below the skull, and the lowest as near as their points allow.
    down = if up == 13 { 8.45 } else { 10.12 }
    expect note_at(tab, F64(across), -down)[0].starts_with(name)
    expect is_frosty(color_at(tab, F64(across) + 0.3, -down))
  }

  top = tab.bounding_box(css("canvas")).y
  for box in tab.bounding_boxes(css(".legend, .keys")) {
    expect pixel(tab, 0.0, 0.0).1 < box.y - top
      and box.y + box.height - top < pixel(tab, 0.0, -7.0).1
  }
}
