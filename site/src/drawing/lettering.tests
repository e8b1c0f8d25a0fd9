import ../model/autumns { autumns }
import ../model/patterns { first_rules }
import ../model/trial { Trial }
import ./staging

// At this size a hand is 20 pixels, and the skull is at (260, 305).
const canvas = Vector { x: 520.0, y: 530.0 }

test "each star has its own weight written at its own place" {
  labels = weights(staging.drafting(Trial(autumns[3].puzzle(), first_rules), none), canvas)
  expect labels.map(label => (label.text, label.place.x, label.place.y)) == [
    ("1", 120.0, 105.0),
    ("9", 220.0, 105.0),
    ("9", 320.0, 105.0),
    ("2", 400.0, 105.0),
    ("5", 200.0, 205.0),
    ("5", 320.0, 205.0),
  ]
}

test "a weight stays on its star as the camera closes in" {
  var scene = staging.drafting(Trial(autumns[3].puzzle(), first_rules), none)
  scene.camera = Camera { center: Vector { x: 2.0, y: -6.0 }, zoom: 2.0 }
  expect weights(scene, canvas)[5].place == Vector { x: 300.0, y: 305.0 }
}

test "the ruler's numbers are at their heights above the skull" {
  ticks = ruler(Camera {}, canvas)
  expect ticks.map(tick => tick.y.round()) == List.filled_by(15, it => 305.0 - 20.0 * F64(it))
  expect ticks.map(tick => tick.text else "-").join(" ") == "0 - 2 - 4 - 6 - 8 - 10 - 12 - 14 hands"
}
