import ../model/autumns { Autumn }
import ../model/stars { star_at }
import ../model/trial { spikes }

test "stars that share a tip pile up, so that none is hidden" {
  // With no rules, the right bud's tip is at (117, 64).
  trial = Trial(Autumn { ..spikes(1, 1).autumn, stars: [star_at(120, 150), star_at(150, 200)] }, [])
  lights = seated(trial, 0, pose.growing(trial.growth, 1.0))
  expect lights[0].place.x == lights[1].place.x
  expect (lights[0].place.y - lights[1].place.y).is_near(2.0 * star_radius(1), 0.001)
}
