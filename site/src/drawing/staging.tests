import ../model/trial { spikes }

test "a waiting sky marks the stars that have a tip within reach" {
  scene = waiting(spikes(1, 2))
  expect scene.lights.map(light => light.reach) == [:caught, :caught, :loose]
  expect scene.lights[1].place == Vector { x: 3.0, y: -3.0 } and scene.lights[1].weight == 2
  expect scene.bones.size == 6 and scene.bones[5].end == Vector { x: 2.71, y: -1.92 }
}
