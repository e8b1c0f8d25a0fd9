// The numbers that are written on the canvas, as plain data, since no test can read them off it.
// Places and sizes are in pixels.
import ./camera { Camera }
import ./scene { Scene, star_radius }
import ./vector { Vector }

pub data Label { text: Text, place: Vector, height: F64 }

// Each star's weight is written on it.
pub fn weights(scene: Scene, size: Vector) -> List<Label> {
  claim result.size == scene.lights.size
  claim every index, label in result { label.text == "{scene.lights[index].weight}" }

  scene.lights.map(light => Label {
    text: "{light.weight}",
    place: scene.camera.to_canvas(light.place, size),
    height: max(9.0, 1.5 * star_radius(light.weight) * scene.camera.scale(size)),
  })
}

pub data Tick { y: F64, text: Text? }

// A tick for each hand above the skull. Every other one is numbered.
pub fn ruler(camera: Camera, size: Vector) -> List<Tick> {
  List.filled_by(15, height => Tick {
    y: camera.to_canvas(Vector { y: -F64(height) }, size).y,
    text: if height == 14 { "14 hands" } else if height % 2 == 0 { "{height}" } else { none },
  })
}
