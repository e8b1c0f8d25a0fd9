// Paints the heavy stars, their reach and the lines of their constellation.
import browser
import math { pi }
import ../model/geometry { hand }
import ../model/stars
import ./brush { Color, Pen, disc, glow, rgb }
import ./scene { Light, Scene, point_radius, star_radius }
import ./vector { Vector }

const starlight = rgb(255, 220, 140)
const cold_light = rgb(160, 186, 255)

fn color_of(light: Light) -> Color {
  if light.reach == :loose { cold_light } else { starlight.toward(cold_light, light.fallen) }
}

// These go behind the antlers.
pub fn paint_guides(pen: Pen, scene: Scene) {
  pen.line_width = 0.04
  for line in scene.figure {
    for next in 1..line.size {
      paint_link(pen, scene.lights[line[next - 1]], scene.lights[line[next]], scene.aurora)
    }
  }

  for light in scene.lights {
    if light.reach is not none { paint_reach(pen, light) }
  }
}

// A line fades as it's stretched between a star that's falling and one that isn't.
fn paint_link(pen: Pen, from: Light, to: Light, aurora: F64) {
  strength = 1.0 - (from.fallen - to.fallen).abs()
  pen.stroke_style =
    cold_light.toward(starlight, aurora).css(opacity: strength * (0.5 + 0.5 * aurora))
  pen.begin_path()
  pen.move_to(from.place.x, from.place.y)
  pen.line_to(to.place.x, to.place.y)
  pen.stroke()
}

fn paint_reach(pen: Pen, light: Light) {
  pen.begin_path()
  pen.arc(light.place.x, light.place.y, F64(stars.reach) / F64(hand), 0, pi)
  pen.fill_style = color_of(light).css(opacity: 0.075)
  pen.fill()
  pen.stroke_style = color_of(light).css(opacity: 0.5)
  pen.set_line_dash(if light.reach == :loose { [0.16, 0.16] } else { [1.0, 0.0] })
  pen.stroke()
  pen.set_line_dash([1.0, 0.0])
}

pub fn paint(pen: Pen, light: Light) {
  radius = star_radius(light.weight)
  glow(pen, light.place, radius * 4.5, color_of(light), 0.6)
  pen.fill_style = color_of(light).toward(rgb(255, 255, 255), 0.55).css()
  sparkle(pen, light.place, point_radius(light.weight))
  disc(pen, light.place, radius)
}

// A star with four thin points.
fn sparkle(pen: Pen, center: Vector, radius: F64) {
  pen.begin_path()
  pen.move_to(center.x + radius, center.y)
  for quarter in 1..=4 {
    point = center + Vector { x: radius }.rotated(F64(quarter) * pi / 2.0)
    pen.quadratic_curve_to(center.x, center.y, point.x, point.y)
  }

  pen.fill()
}
