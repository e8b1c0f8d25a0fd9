// The stag, who stands side on and turns his head to face us. The outlines are SVG paths, in hands.
import browser
import ./brush { Pen, disc, shape, wash }
import ./vector { Vector }

const far_legs = """
  M 0.2 4.8 L 0.62 6.4 L 0.66 7.7 L 0.52 8.02 H 0.9 L 0.88 7.6 L 0.94 6.35 L 1.1 4.8 Z
  M 2.7 4.6 C 2.8 5.3 3.1 5.8 3.45 6.3 L 3.2 7.7 L 3.02 8.02 H 3.4 L 3.44 7.6 L 3.82 6.25
  L 3.9 4.6 Z
  """

const body = """
  M -0.62 0.8 C -0.95 1.5 -1.2 2.4 -1.1 3.2 C -1.05 3.9 -0.8 4.5 -0.52 4.95
  C -0.45 5.5 -0.36 5.9 -0.36 6.4 L -0.3 7.75 L -0.46 8.15 H -0.04 L -0.05 7.7 L -0.02 6.45
  C 0.08 6 0.25 5.6 0.36 5.25 C 1.2 5.4 2.4 5.25 3.2 4.8 C 3.35 5.4 3.85 5.85 4.28 6.35
  L 4.3 7.75 L 4.14 8.15 H 4.55 L 4.55 7.7 L 4.66 6.2 C 4.48 5.8 4.48 5.35 4.72 4.85
  C 4.95 4.4 5.02 3.95 4.95 3.55 C 5.1 3.7 5.2 3.85 5.28 4 C 5.36 3.5 5.1 3.1 4.7 2.95
  C 4.2 2.72 3.5 2.85 2.8 2.92 C 2.2 2.96 1.75 2.8 1.4 2.55 C 1.1 2 0.88 1.4 0.62 0.8 Z
  """

const mane = """
  M -0.66 1 C -1 1.7 -1.22 2.5 -1.2 3.25 L -1 3.05 L -0.98 3.85 L -0.76 3.55 L -0.62 4.4
  L -0.42 4.05 L -0.14 4.85 L 0.1 4.1 L 0.34 4.35 L 0.46 3.6 L 0.72 3.8 L 0.74 3 L 1 3.15
  C 1.02 2.4 0.88 1.6 0.66 1 Z
  """

const nose = "M 0 1.93 C 0.34 1.9 0.3 2.16 0 2.28 C -0.3 2.16 -0.34 1.9 0 1.93 Z"

// The rest are the right half of the head, which is mirrored to make the left.
const socket = "M 0.2 0.1 L 0.3 -0.2 L 0.42 -0.12 L 0.5 -0.2 L 0.55 -0.06 L 0.64 -0.04 L 0.56 0.2 Z"
const ear = "M 0.55 0.3 C 0.9 -0.1 1.45 -0.22 1.92 -0.16 C 1.78 0.38 1.28 0.74 0.62 0.68 Z"
const inner_ear = "M 0.78 0.42 C 1.02 0.12 1.38 0.02 1.7 0 C 1.54 0.36 1.2 0.56 0.78 0.54 Z"

const face = """
  M -0.06 -0.08 H 0 C 0.25 -0.08 0.48 -0.04 0.62 0.12 C 0.78 0.4 0.8 0.8 0.66 1.15
  C 0.54 1.45 0.4 1.75 0.35 2.08 C 0.32 2.32 0.18 2.42 0 2.42 H -0.06 Z
  """

const blaze = "M -0.08 0.3 C 0.3 0.4 0.26 0.9 0.18 1.3 C 0.15 1.55 0.17 1.8 0.18 2 H -0.08 Z"
const eye = "M 0.36 1.04 C 0.38 0.84 0.52 0.74 0.7 0.74 C 0.68 0.94 0.56 1.04 0.36 1.04 Z"

pub fn paint(pen: Pen) {
  pen.fill_style = "#1c1424"
  shape(pen, far_legs)
  pen.fill_style = wash(pen, 2.0, 8.2, ["#7d4436", "#45272e", "#2a1a28", "#1a1424"])
  shape(pen, body)
  pen.fill_style = wash(pen, 1.0, 4.9, ["#3a2129", "#8f6350", "#d9bd98"])
  shape(pen, mane)
  for flip in [1.0, -1.0] {
    pen.save()
    pen.scale(flip, 1)
    paint_half_head(pen)
    pen.restore()
  }

  pen.fill_style = "#140e1a"
  shape(pen, nose)
}

fn paint_half_head(pen: Pen) {
  pen.fill_style = "#7d4636"
  shape(pen, ear)
  pen.fill_style = "#d9ab8c"
  shape(pen, inner_ear)
  shape(pen, socket)
  pen.fill_style = wash(pen, 0.0, 2.4, ["#a5653f", "#935538", "#8a5a44", "#ead6b6"])
  shape(pen, face)
  pen.fill_style = wash(pen, 0.3, 2.0, ["#9e5f3d", "#74422f", "#52302b"])
  shape(pen, blaze)
  pen.fill_style = "#140e1a"
  shape(pen, eye)
  pen.fill_style = "#fff4d6"
  disc(pen, Vector { x: 0.53, y: 0.86 }, 0.035)
}
