import ../model/trial { tried }
import ../replay/timeline { Cue }
import ./staging

test "each of two stars that overlap on neighboring tips can be pointed at" {
  rules = "if perch then rest, if beam and thinner 3 then thicken, "
    + "if longer 5 and fewer 2 then fork 56, seek 5"
  scene = staging.replaying(tried(0, rules), Cue { event: :bearing, progress: 1.0 })
  (haw, sloe) = (scene.lights[2].place, scene.lights[3].place)
  expect (haw - sloe).length() < 0.4
  expect subject_at(scene, haw) == :star(2) and subject_at(scene, sloe) == :star(3)
}
