// Paints what comes and goes: the northern lights, a crack's splinters, and a label.
import browser
import math { tau }
import ./brush { Pen, glow, rgb, wash }
import ./scene { Burst, Callout }
import ./vector { Vector }

const splinter_count = 14

// A curtain of thin rays, whose hem rises and falls across the sky.
pub fn paint_aurora(pen: Pen, brightness: F64) {
  ray = wash(pen, -1.0, 0.0, ["#8a5cff00", "#6a8cff22", "#4fd8d055", "#62ffb0aa", "#62ffb000"])
  pen.fill_style = ray
  for step in -160..160 {
    x = F64(step) / 5.0
    hem = -5.5 + 2.0 * (x * 0.23 + 1.0).sin() + 0.7 * (x * 0.61).sin()
    shimmer = (x * 2.3).sin() * (x * 0.9 + 2.0).sin()
    pen.save()
    pen.global_alpha = brightness * (0.2 + 0.07 * shimmer + 0.08 * (x * 0.4).cos())
    pen.transform(1, 0, 0, 9.0 + 1.5 * shimmer, x, hem)
    pen.fill_rect(0, -1, 0.6, 1)
    pen.restore()
  }
}

pub fn paint_burst(pen: Pen, burst: Burst) {
  fading = 1.0 - burst.age
  glow(pen, burst.place, 1.0 + 2.0 * burst.age, rgb(255, 240, 220), fading * fading)
  pen.stroke_style = rgb(255, 236, 200).css(opacity: fading)
  pen.line_width = 0.05
  pen.begin_path()
  for splinter in 0..splinter_count {
    speed = 1.4 + 0.5 * F64(splinter * 5 % 4)
    way = Vector { x: speed }.rotated(tau * F64(splinter) / F64(splinter_count))
    tail = burst.place + way * burst.age.sqrt() + Vector { y: burst.age * burst.age }
    head = tail + way * 0.12
    pen.move_to(tail.x, tail.y)
    pen.line_to(head.x, head.y)
  }

  pen.stroke()
}

// Rings a callout's place, and puts its label above or below. Here `place` is in pixels.
pub fn paint_callout(pen: Pen, callout: Callout, place: Vector) {
  way = if callout.is_below { 1.0 } else { -1.0 }
  middle = place.y + 42.0 * way
  pen.font = "600 14px system-ui, sans-serif"
  width = pen.measure_text(callout.text).width + 18.0
  pen.stroke_style = "#ffffff"
  pen.line_width = 1.5
  pen.begin_path()
  pen.arc(place.x, place.y, 15, 0, tau)
  pen.move_to(place.x, place.y + 15.0 * way)
  pen.line_to(place.x, middle)
  pen.stroke()
  pen.fill_style = "#ffffff"
  pen.begin_path()
  pen.round_rect(place.x - width / 2.0, middle - 12.0, width, 24, 12)
  pen.fill()
  pen.fill_style = "#2a1c3c"
  pen.fill_text(callout.text, place.x, middle + 0.5)
}
