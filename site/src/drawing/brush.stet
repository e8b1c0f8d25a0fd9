// Strokes that several parts of the picture share.
import browser
import math { tau }
import ./vector { Vector }

pub type Pen = CanvasRenderingContext2D

pub data Color { red: F64, green: F64, blue: F64 }
pub Color is vector

pub fn rgb(red: Int, green: Int, blue: Int) -> Color {
  Color { red: F64(red), green: F64(green), blue: F64(blue) }
}

pub fn Color.toward(self, other: Color, share: F64) -> Color { self + (other - self) * share }

pub fn Color.css(self, opacity: F64 = 1.0) -> Text {
  "rgb({@red.round()} {@green.round()} {@blue.round()} / {opacity.to_fixed(3)})"
}

pub fn disc(pen: Pen, center: Vector, radius: F64) {
  pen.begin_path()
  pen.arc(center.x, center.y, radius, 0, tau)
  pen.fill()
}

// A soft light, which fades to nothing at its edge.
pub fn glow(pen: Pen, center: Vector, radius: F64, color: Color, opacity: F64) {
  light = pen.create_radial_gradient(center.x, center.y, 0, center.x, center.y, radius)
  light.add_color_stop(0, color.css(opacity: opacity))
  light.add_color_stop(0.35, color.css(opacity: opacity * 0.35))
  light.add_color_stop(1, color.css(opacity: 0.0))
  pen.fill_style = light
  disc(pen, center, radius)
}

// Fills an outline that's written as an SVG path.
pub fn shape(pen: Pen, outline: Str) { pen.fill(Path2D(outline), :nonzero) }

// A gradient down the picture, from one height to another, through evenly spaced colors.
pub fn wash(pen: Pen, top: F64, bottom: F64, colors: [Str]) -> CanvasGradient {
  gradient = pen.create_linear_gradient(0, top, 0, bottom)
  for index, color in colors {
    gradient.add_color_stop(F64(index) / F64(colors.size - 1), color)
  }

  gradient
}
