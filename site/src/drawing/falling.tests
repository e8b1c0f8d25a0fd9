import ../model/autumns { Autumn, autumns }
import ../model/stars { star_at }
import ../model/trial { spikes }
import ./camera { Camera }
import ./scene { point_radius }

test "stars that share a tip pile up, so that none is hidden" {
  // With no rules, the right bud's tip is at (117, 64).
  trial = Trial(Autumn { ..spikes(1, 1).autumn, stars: [star_at(120, 150), star_at(150, 200)] }, [])
  lights = seated(trial, 0, pose.growing(trial.growth, 1.0))
  expect lights[0].place.x == lights[1].place.x
  expect (lights[0].place.y - lights[1].place.y).is_near(2.0 * star_radius(1), 0.001)
}

// Where a star lands doesn't depend on the rules, and with none they all fall.
test "every fallen star of every autumn lies wholly inside a picture of any size" (
  width: u16,
  height: u16,
) {
  size = Vector { x: F64(width) + 1.0, y: F64(height) + 1.0 }
  for autumn in autumns {
    trial = Trial(autumn, [])
    for light in seated(trial, 0, pose.growing(trial.growth, 1.0)) {
      middle = Camera {}.to_canvas(light.place, size)
      radius = point_radius(light.weight) * Camera {}.scale(size)
      expect light.fallen == 1.0 and light.place.y > ground
      expect radius < middle.x < size.x - radius and radius < middle.y < size.y - radius
    }
  }
}
