// Ripples, as thin rings. Those of a single event also throw out sparks.
import graphics { Fragment }
import math { tau }
import shading { Quad, Rgb, Rgba, Vec2, floor, fract, rgb, sin, smoothstep, transparent, vec2 }
import ../life/ripples { Cause, Ripple }
import ./air { Air }
import ./figure { Figure }
import ./shapes { coat, local }

table color_of(cause: Cause) -> Rgb {
  :alarm   => rgb(1, 0.16, 0.1)
  :scent   => rgb(1, 0.6, 0.04)
  :clash   => rgb(1, 1, 0.8)
  :snatch  => rgb(0.9, 0.03, 0.03)
  :opening => rgb(0.35, 0.75, 1.2)
}

pub data Ring { at: Vec2, radius: F32, fading: F32, color: Rgb, has_sparks: Bool }

const spark_count: F32 = 22

pub fn Ring.of(ripple: Ripple) -> Ring {
  Ring {
    at: ripple.at,
    radius: 1 + ripple.cause.reach * (1 - (1 - ripple.progress).powi(2)),
    fading: 1 - ripple.progress,
    color: color_of(ripple.cause),
    has_sparks: ripple.cause is :clash | :snatch | :opening,
  }
}

pub Ring is Figure {
  fn quad(self, air: Air) -> Quad { Quad.square(air.breeze.sway(@at), @radius + 1) }

  fn color_at(self, pixel: Fragment, air: Air) -> Rgba? {
    at = local(pixel, vec2(1, 1) * (@radius + 1))
    outside = at.length() - @radius
    wash = smoothstep(-4, 0, outside) * air.cover(outside) * 0.14
    paint = coat(transparent, @color, max(wash, air.cover(outside.abs() - 0.14) * 0.7) * @fading)
    if not @has_sparks { return paint }

    // Each slice of the circle has one spark, which lags behind the ring by its own amount.
    slice = at.y.atan2(at.x) / tau * spark_count
    lag = (0.3 + sin(floor(slice) * 12.9) * 0.22) * @radius
    from_spark = vec2((fract(slice) - 0.5) * tau / spark_count * at.length(), (outside + lag) * 0.4)
    coat(
      paint,
      @color,
      air.cover(from_spark.length() - min(@radius * 0.05, 0.45) * @fading)
        * smoothstep(0, 0.2, @fading),
    )
  }
}
