// Paints the antlers.
import browser
import math { pi }
import ./brush { Pen, disc, glow, rgb }
import ./scene { Bone }

const shadow = rgb(38, 24, 52)
const shine = rgb(255, 255, 245)

// Three coats make the bone look round: a dark edge, its own color, and a thin shine.
pub fn paint(pen: Pen, bones: [Bone]) {
  for bone in bones {
    if bone.glow > 0.0 {
      glow(pen, bone.foot, 0.5 + 0.6 * bone.glow, bone.color, bone.glow)
    }
  }

  for bone in bones {
    pen.fill_style = bone.color.toward(shadow, 0.6).css()
    taper(pen, bone, 1.0, 0.05)
  }

  for bone in bones {
    pen.fill_style = bone.color.toward(shadow, 0.1).css()
    taper(pen, bone, 0.9, 0.0)
  }

  for bone in bones {
    pen.fill_style = bone.color.toward(shine, 0.2).css()
    taper(pen, bone, 0.4, 0.0)
  }
}

// Fills a bone's outline, which has round ends, at `share` of its width plus `extra`.
fn taper(pen: Pen, bone: Bone, share: F64, extra: F64) {
  across = (bone.end - bone.foot).angle() + pi / 2.0
  pen.begin_path()
  pen.arc(bone.foot.x, bone.foot.y, (bone.foot_width * share + extra) / 2.0, across, across + pi)
  pen.arc(bone.end.x, bone.end.y, (bone.end_width * share + extra) / 2.0, across + pi, across)
  pen.fill()
}
