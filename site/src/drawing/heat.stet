// The colors that show bending.
import ./brush { Color, rgb }

// These are for 0%, 25%, 50%, 75% and 100% of what a branch can bear.
pub const ramp: List<Color> = [
  rgb(96, 190, 255),
  rgb(110, 230, 190),
  rgb(245, 235, 110),
  rgb(255, 160, 60),
  rgb(255, 70, 50),
]

pub const overloaded = rgb(255, 50, 170)

// `percent` is a strain.
pub fn color_of(percent: F64) -> Color {
  if percent > 100.0 { return overloaded }
  step = (percent / 25.0).floor().to_int_clamped(0, 3)
  ramp[step].toward(ramp[step + 1], percent / 25.0 - F64(step))
}

expect color_of(0.0) == ramp[0] and color_of(50.0) == ramp[2] and color_of(100.0) == ramp[4]
expect color_of(101.0) == overloaded
