// The vine's leaves.
import graphics { Fragment }
import math { pi }
import shading { Quad, Rgba, Vec2, fract, noise, random, rgb, saturate, sin, smoothstep, vec2 }
import ../life/vine
import ./air { Air, haze_color, shadow_offset }
import ./figure { Figure }
import ./shapes { coat, local, shadow, unturn }

// `scale` is 1 for a leaf that a caterpillar can live on. `eaten` runs from 0 to 1.
pub data Blade { center: Vec2, facing: Vec2, scale: F32 = 1, eaten: F32 = 0, haze: F32 = 0 }

const reach = vec2(17, 12)

pub Blade is Figure {
  fn quad(self, air: Air) -> Quad { air.quad(@center, @facing, reach * @scale) }

  fn color_at(self, pixel: Fragment, air: Air) -> Rgba? {
    at = local(pixel, reach)
    edge = outline(at)
    if edge > 2.4 { return none }

    grain = at + @center
    ribs = (fract((at.x - at.y.abs() * 0.75 - at.y * at.y * 0.035) / 4.2 + 0.3) - 0.5) * 4.2
    vein = max(
      smoothstep(0.34 - at.x * 0.014, 0.08, at.y.abs()),
      smoothstep(0.24, 0.03, ribs.abs()) * smoothstep(11, 0, at.y.abs()) * 0.7,
    )

    // The half that's turned to the sky is brighter, and the blade puffs up between its ribs.
    upward = smoothstep(-0.4, 0.4, at.y * -@facing.x) * 0.22 + sin(ribs * 1.5) * 0.05
    tone =
      saturate(0.25 + upward + at.x * 0.016 + noise(grain * 0.25) * 0.3 + noise(grain * 3) * 0.05)
    green = rgb(0.012, 0.11, 0.05)
      .mix(rgb(0.085, 0.3, 0.055), tone)
      .mix(rgb(0.25, 0.48, 0.12), max(vein * 0.55, smoothstep(-0.5, 0, edge) * 0.6))
      .mix(haze_color, @haze)
    under = shadow(outline(at - unturn(shadow_offset * 1.8, @facing)), 1.2, 0.2 * (1 - @haze))
    air.lit(coat(under, green, air.cover(edge * @scale)))
  }
}

// The distance from the edge of a whole leaf. Shearing it backward makes the lobes at its base.
fn outline(at: Vec2) -> F32 {
  along = (at.x + at.y.abs() * 0.42 * smoothstep(2, -12, at.x)) / vine.leaf_length + 0.4
  if along < 0 { return vec2(along * vine.leaf_length, at.y * 0.6).length() }
  if along > 1 { return vec2((along - 1) * vine.leaf_length, at.y).length() }
  slope = (half_width(along + 0.01) - half_width(along)) * 100 / vine.leaf_length
  (at.y.abs() - half_width(along)) / vec2(1, slope).length()
}

fn half_width(along: F32) -> F32 {
  9.3 * sin(saturate(along).pow(0.58) * pi) * (1 - smoothstep(0.7, 1.1, along) * 0.5)
}
