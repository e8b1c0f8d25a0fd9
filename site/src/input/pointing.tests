import ../drawing/staging
import ../model/samples { crowding_text }
import ../model/trial { tried }
import ../replay/timeline { Cue }

test "each of two stars that overlap on neighboring tips can be pointed at" {
  scene = staging.replaying(tried(0, crowding_text), Cue { event: :bearing, progress: 1.0 })
  (haw, sloe) = (scene.lights[2].place, scene.lights[3].place)
  expect (haw - sloe).length() < 0.4
  expect subject_at(scene, haw) == :star(2) and subject_at(scene, sloe) == :star(3)
}

test "however stars crowd, a number points to its own star, or to one painted right over it" (
  stars: List<(u8, u8, u8)>,
) {
  lights = stars.map(((across, down, weight)) => Light {
    place: Vector { x: F64(across % 8) / 5.0, y: F64(down % 8) / 5.0 },
    weight: 1 + weight % 9,
  })

  scene = Scene { bones: [], lights, figure: [] }
  for light in lights {
    topmost = lights.find_last_where(it => it.place == light.place) else panic("it's among them")
    expect subject_at(scene, light.place) == :star(topmost)
  }
}

test "midway between two stars, the note is the later one's, and a drag takes the earlier" {
  lights = [-0.2, 0.2].map(x => Light { place: Vector { x }, weight: 1 })
  scene = Scene { bones: [], lights, figure: [] }
  expect subject_at(scene, Vector {}) == :star(1) and star_to_pick_up(scene, Vector {}) == 0
}
