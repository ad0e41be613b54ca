// Butterflies, seen from above.
import graphics { Fragment }
import shading { Quad, Rgba, Vec2, cos, direction, fract, mix, rgb, smoothstep, vec2, white }
import ../life/butterflies { Butterfly }
import ./air { Air }
import ./figure { Figure }
import ./shapes { coat, limb, local, mirrored, oval }

// `spread` runs from 0 when the wings are closed to 1 when they're flat.
pub data Wings { at: Vec2, facing: Vec2, scale: F32, spread: F32, tint: F32 }

const reach = vec2(1.4, 1.4)
const ink = rgb(0.01, 0.015, 0.06)

// It grows as it comes out, and dwindles as it flies off into the distance.
pub fn Wings.of(it: Butterfly) -> Wings {
  presence = smoothstep(0, 0.6, it.age) * smoothstep(0, 14, it.lifetime - it.age).sqrt()
  beat = if it.perched > 0 { it.perched * 4 } else { it.age * (13 + it.chance * 6) }
  Wings {
    at: it.at,
    facing: (it.velocity + vec2(0, -7)).normalize_or_zero(),
    scale: presence * mix(1.3, 2.4, fract(it.chance * 7).powi(2)),
    spread: 0.62 + cos(beat + it.chance * 50) * 0.38,
    tint: fract(it.chance * 29),
  }
}

pub Wings is Figure {
  fn quad(self, air: Air) -> Quad { air.breeze.quad(@at, @facing, reach * @scale) }

  fn color_at(self, pixel: Fragment, air: Air) -> Rgba? {
    body = mirrored(local(pixel, reach))
    at = body / vec2(1, @spread)
    fore = oval((at - vec2(0.3, 0.56)).rotate(direction(-1)), vec2(0.66, 0.38))
    hind = oval((at - vec2(-0.33, 0.4)).rotate(direction(0.9)), vec2(0.48, 0.38))
    edge = min(fore, hind)

    // The blue comes from the scales' structure, so it flashes as the wings turn.
    veins = cos(at.y.atan2(at.x) * 22) * 0.06 - smoothstep(0.04, 0, (fore - hind).abs()) * 0.35
    sheen = rgb(0.02, 0.16, 0.95).mix(rgb(0.08, 0.62, 1.15), @spread.powi(3) * (0.3 + @tint * 0.7))
    margin = smoothstep(-0.17, -0.07, edge) * smoothstep(0.35, 0.8, at.length())
    color =
      (sheen * (1 + veins)).mix(ink, margin * 0.85).mix(white, smoothstep(-0.05, 0, edge) * 0.7)

    halo = sheen * (smoothstep(1.4, 0.2, body.length()).powi(2) * air.night * 0.5)
    feeler = limb(body, vec2(0.35, 0), vec2(0.8, 0.16), 0.015, 0.025)
    trunk = min(limb(body, vec2(-0.45, 0), vec2(0.3, 0), 0.04, 0.085), feeler)
    paint = coat(halo.with_alpha(0), color, air.cover(edge * @scale * @spread))
    air.lit(coat(paint, ink, air.cover(trunk * @scale)), glow: 0.85)
  }
}
