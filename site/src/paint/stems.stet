// The vine's stems, as strokes in three coats: a dark edge, a body and a highlight.
import graphics { Fragment }
import shading { Quad, Rgb, Rgba, Vec2, rgb, vec2 }
import ../life/vine
import ./air { Air, haze_color }
import ./figure { Figure }
import ./shapes { limb }

// `haze` runs from 0 to 1, and pales a stroke that's farther away.
pub data Stroke { from: Vec2, to: Vec2, radius: F32, haze: F32 = 0, color: Rgb = rgb(0, 0, 0) }

pub fn of_vine() -> List<Stroke> {
  vine.joints[1..].map(joint => Stroke {
    from: vine.joints[joint.parent].at,
    to: joint.at,
    radius: joint.girth(),
  })
}

// Each coat goes on all of the strokes before the next does, so that their joins don't show.
pub fn painted(strokes: [Stroke]) -> List<Stroke> {
  strokes.map(stroke => stroke.coat(1, 0, rgb(0.02, 0.1, 0.04)))
    + strokes.map(stroke => stroke.coat(0.74, 0.16, rgb(0.09, 0.28, 0.06)))
    + strokes.map(stroke => stroke.coat(0.26, 0.45, rgb(0.24, 0.46, 0.11)))
}

fn Stroke.coat(self, width: F32, lift: F32, color: Rgb) -> Stroke {
  shift = vec2(-0.6, -0.8) * (lift * @radius)
  Stroke {
    from: @from + shift,
    to: @to + shift,
    radius: @radius * width,
    color: color.mix(haze_color, @haze),
  }
}

pub Stroke is Figure {
  fn quad(self, air: Air) -> Quad {
    Quad.stroke(air.breeze.sway(@from), air.breeze.sway(@to), @radius + air.pixel)
  }

  fn color_at(self, pixel: Fragment, air: Air) -> Rgba? {
    edge = limb(pixel.position_2d(), air.breeze.sway(@from), air.breeze.sway(@to), @radius, @radius)
    air.lit(@color.opaque() * air.cover(edge))
  }
}
