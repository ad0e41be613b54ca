// The soil, and the ants' mound at the foot of the vine.
import graphics { Fragment }
import shading {
  Quad, Rgba, Vec2, exp, floor, fract, noise, rgb, sin, smoothstep, transparent, vec2,
}
import ../life/vine
import ./air { Air }
import ./figure { Figure }
import ./shapes { coat, oval }

pub data Ground { nest: Vec2 }

pub Ground is Figure {
  // It reaches the window's edges, however much of the garden shows.
  fn quad(self, air: Air) -> Quad {
    corner = air.view.top_left + air.view.size
    (top_left, bottom_right) = (vec2(air.view.top_left.x, 85), vec2(corner.x, max(corner.y, 86)))
    Quad.rectangle(top_left.mix(bottom_right, 0.5), bottom_right - top_left, 0)
  }

  fn color_at(self, pixel: Fragment, air: Air) -> Rgba? {
    at = pixel.position_2d()
    mound = exp(-((at.x - @nest.x) / 10).powi(2))
    depth = at.y - (vine.ground_y + 2 - mound * 7.5 + noise(vec2(at.x * 0.3, 0)) * 0.9)
    crumbs = noise(at * 2.4) * 0.6 + noise(at * 0.7) * 0.4
    soil = rgb(0.07, 0.04, 0.025)
      .mix(rgb(0.36, 0.18, 0.07), smoothstep(vine.ground_y + 4, vine.ground_y - 4, at.y))
      .mix(rgb(0.018, 0.014, 0.016), smoothstep(vine.ground_y + 1, vine.ground_y + 16, at.y))
    door = oval(at - @nest - vec2(0.8, 0.6), vec2(3.2, 2.1)) + crumbs * 0.4

    var paint = coat(transparent, rgb(0.02, 0.12, 0.05), air.cover(tuft(at, air) + mound * 3))
    paint = coat(paint, soil * (0.65 + crumbs * 0.7), air.cover(crumbs * 0.4 - depth))
    air.lit(coat(paint, rgb(0.012, 0.006, 0.004), smoothstep(0.3, -0.4, door)))
  }
}

// The distance from the short grass along the top of the soil.
fn tuft(at: Vec2, air: Air) -> F32 {
  height = vine.ground_y + 3 - at.y
  x = at.x + height * height * (sin(at.x * 0.4) * 0.06 + sin(air.time * 0.8 + at.x * 0.1) * 0.015)
  tall = 1.5 + noise(vec2(floor(x) * 7.3, 0)) * 4.5
  (fract(x) - 0.5).abs() - 0.5 * (1 - height / tall)
}
