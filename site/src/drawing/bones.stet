// Paints the antlers.
import browser
import math { pi }
import ./brush { Pen, glow, rgb }
import ./scene { Bone }
import ./vector { Vector }

const shadow = rgb(38, 24, 52)
const shine = rgb(255, 255, 245)
const mist = rgb(200, 215, 255)

// Three coats make the bone look round: a dark edge, its own color, and a thin shine.
pub fn paint(pen: Pen, bones: [Bone]) {
  for bone in bones {
    if bone.glow > 0.0 {
      glow(pen, bone.foot, 0.5 + 0.6 * bone.glow, bone.color, bone.glow)
    }
  }

  for bone in bones {
    pen.fill_style = bone.color.toward(shadow, 0.6).css()
    taper(pen, bone, 1.0, 0.05)
  }

  for bone in bones {
    pen.fill_style = bone.color.toward(shadow, 0.1).css()
    taper(pen, bone, 0.9, 0.0)
  }

  for bone in bones {
    pen.fill_style = bone.color.toward(shine, 0.2).css()
    taper(pen, bone, 0.4, 0.0)
  }
}

// Ghosts are flat, and the sky shows through them. They're filled as one shape, or they would be
// brighter at each joint.
pub fn paint_ghosts(pen: Pen, ghosts: [Bone]) {
  pen.fill_style = mist.css(opacity: 0.3)
  pen.begin_path()
  for bone in ghosts { outline(pen, bone, 0.9, 0.05) }
  pen.fill()
}

fn taper(pen: Pen, bone: Bone, share: F64, extra: F64) {
  pen.begin_path()
  outline(pen, bone, share, extra)
  pen.fill()
}

// Adds a bone's outline, which has round ends, at `share` of its width plus `extra`.
fn outline(pen: Pen, bone: Bone, share: F64, extra: F64) {
  across = (bone.end - bone.foot).angle() + pi / 2.0
  foot_radius = (bone.foot_width * share + extra) / 2.0
  start = bone.foot + Vector { x: foot_radius }.rotated(across)
  pen.move_to(start.x, start.y)
  pen.arc(bone.foot.x, bone.foot.y, foot_radius, across, across + pi)
  pen.arc(bone.end.x, bone.end.y, (bone.end_width * share + extra) / 2.0, across + pi, across)
}
