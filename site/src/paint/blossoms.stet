// The vine's trumpet flowers, which furl at night.
import graphics { Fragment }
import shading { Quad, Rgba, Vec2, cos, rgb, smoothstep, transparent, vec2 }
import ./air { Air }
import ./figure { Figure }
import ./shapes { coat, local }

// `chance` runs from 0 to 1, and picks its shade of pink.
pub data Blossom { at: Vec2, facing: Vec2, radius: F32, chance: F32 }

pub Blossom is Figure {
  fn quad(self, air: Air) -> Quad {
    air.breeze.quad(@at, @facing, vec2(0.95, 1.1) * (@radius * (1 - air.night * 0.35)))
  }

  fn color_at(self, pixel: Fragment, air: Air) -> Rgba? {
    at = local(pixel, vec2(1.1, 1.1))
    folds = cos(at.y.atan2(at.x) * 5 + air.night * at.length() * 4)
    rim = at.length() - 0.82 - (folds * 0.5 + 0.51).sqrt() * 0.2
    throat = (at + vec2(0.12, 0)).length()
    color = rgb(0.92, 0.3, 0.46)
      .mix(rgb(1, 0.62, 0.66), @chance)
      .mix(rgb(0.66, 0.1, 0.32), smoothstep(0.8, 1, folds) * 0.5)
      .mix(rgb(1, 0.93, 0.85), smoothstep(0.62, 0.2, throat))
      .mix(rgb(0.95, 0.65, 0.12), smoothstep(0.2, 0.06, throat))
    air.lit(coat(transparent, color, air.cover(rim * @radius)))
  }
}
