// The dusk, the far stars and the hills. Their shapes come from fixed seeds, at build time.
import browser
import random
import ./brush { Pen, disc, glow, rgb, shape, wash }
import ./camera { ground }
import ./vector { Vector }

// The scenery runs this many hands each way. A very wide picture shows more than that, as on a
// phone that's held sideways, and its edges then keep old paint. README.md has that as a known bug.
const extent = 60.0

data Speck { place: Vector, radius: F64, opacity: F64 }

const specks: List<Speck> = scatter_specks()
const far_hills: Text = ridge(3, 2.6, 2.4)
const near_hills: Text = ridge(8, 5.0, 1.3)
const far_pines: Text = pines(1, 6.5, 1.1, 0.0)
const near_pines: Text = pines(2, 7.7, 3.4, 10.5)
const knoll = "M -60 60 V 11 C -25 9 -12 7.2 1 7.2 C 14 7.2 25 9 60 11 V 60 Z"
const grass: Text = tufts()

fn scatter_specks() -> List<Speck> {
  var rng = random.new(7)
  List.filled_by(520, _ => {
    place = Vector { x: (rng.float() - 0.5) * 60.0, y: 1.0 - rng.float() * 25.0 }
    opacity = (0.2 + 0.5 * rng.float()) * min(1.0, (1.5 - place.y) / 8.0)
    Speck { place, radius: 0.018 + 0.035 * rng.float().powi(3), opacity }
  })
}

fn ridge(seed: Int, level: F64, height: F64) -> Text {
  var outline = "M {-extent} {extent}"
  for step in -120..=120 {
    x = F64(step) / 2.0
    phase = x + F64(seed) * 9.0
    roll = 0.55 * (phase * 0.21).sin() + 0.3 * (phase * 0.53).sin() + 0.1 * (phase * 1.37).sin()

    // The hills dip in the middle, so that the stag stands out against the last of the light.
    dip = 1.6 * (-x * x / 70.0).exp()
    outline.add(" L {x} {(level + dip * height / 2.4 - roll * height).to_fixed(2)}")
  }

  "{outline} L {extent} {extent} Z"
}

// A row of pines, which leaves a clearing of this half-width in the middle.
fn pines(seed: Int, level: F64, height: F64, clearing: F64) -> Text {
  var rng = random.new(seed), outline = "M {-extent} {level} H {extent} V {extent} H {-extent} Z"
  var x = -36.0
  while x < 36.0 {
    x += height * (0.12 + 0.3 * rng.float())
    if x.abs() >= clearing {
      outline.add(pine(x, level + 0.1, height * (0.6 + 0.7 * rng.float())))
    }
  }

  outline
}

fn pine(x: F64, level: F64, height: F64) -> Text {
  var outline = ""
  for tier in 0..4 {
    share = F64(tier) / 4.0
    (width, rise) = (height * 0.24 * (1.0 - share), height * (0.5 - 0.22 * share))
    outline.add(triangle(x, level - height * share * 0.95, width, rise, 0.0))
  }

  outline
}

fn tufts() -> Text {
  var rng = random.new(5), outline = ""
  for _ in 0..700 {
    (x, y) = ((rng.float() - 0.5) * 56.0, ground - 0.3 + 5.0 * rng.float().powi(2))
    outline.add(triangle(x, y, 0.025, 0.2 + 0.3 * rng.float(), (rng.float() - 0.4) * 0.3))
  }

  outline
}

fn triangle(x: F64, y: F64, half_width: F64, rise: F64, lean: F64) -> Text {
  " M {(x - half_width).to_fixed(2)} {y.to_fixed(2)}"
    + " L {(x + lean).to_fixed(2)} {(y - rise).to_fixed(2)}"
    + " L {(x + half_width).to_fixed(2)} {y.to_fixed(2)} Z"
}

// `sunk` is how far the whole sky has come down, in hands.
pub fn paint_sky(pen: Pen, sunk: F64) {
  dusk = ["#070a1e", "#0b1130", "#131a42", "#232556", "#4a3566", "#a0566a", "#f0a066"]
  pen.fill_style = wash(pen, -17.0 + 3.0 * sunk, 5.5, dusk)
  pen.fill_rect(-extent, -extent, 2.0 * extent, 2.0 * extent)
  glow(pen, Vector { y: 4.5 }, 9.0, rgb(255, 196, 130), 0.5)
  pen.fill_style = "#dfe6ff"
  for speck in specks {
    pen.global_alpha = speck.opacity
    disc(pen, speck.place + Vector { y: sunk }, speck.radius)
  }

  pen.global_alpha = 1.0
}

pub fn paint_land(pen: Pen) {
  pen.fill_style = wash(pen, 0.0, 7.0, ["#4b3a6b", "#a5667a"])
  shape(pen, far_hills)
  pen.fill_style = wash(pen, 3.5, 7.5, ["#3a3060", "#6d4a70"])
  shape(pen, near_hills)
  pen.fill_style = wash(pen, 5.0, 8.0, ["#2b2750", "#46375f"])
  shape(pen, far_pines)
  pen.fill_style = wash(pen, 3.5, 12.0, ["#141630", "#171a33", "#090b19"])
  shape(pen, near_pines)
  pen.fill_style = wash(pen, 7.0, 12.0, ["#34305a", "#1c1e3c", "#0b0d1d"])
  shape(pen, knoll)
}

pub fn paint_grass(pen: Pen) {
  pen.fill_style = wash(pen, 7.3, 13.0, ["#3d3963", "#26284a", "#12142a"])
  shape(pen, grass)
}
