// The sky and the meadow behind the vine. They're out of focus, so they're drawn small.
import gpu
import graphics { Fragment, RenderPass }
import shading {
  Camera2d, Quad, Rgb, Rgba, Vec2, direction, exp, mix, noise, random, rgb, sin, smoothstep, vec2,
}
import ../life/vine
import ./air { Air }
import ./shapes { local }

// A blade of grass, or a leaf of some other plant. `nearness` runs from 0 to 1.
pub data Frond { root: Vec2, angle: F32, length: F32, width: F32, nearness: F32 }

const frond_count = 420

pub fn fronds() -> List<Frond> {
  List.filled_by(frond_count, k => {
    nearness = F32(k) / F32(frond_count)
    (x, height, lean) = (random(k * 3) * 320 - 80, random(k * 3 + 1), random(k * 3 + 2) - 0.5)
    if k % 3 == 0 {
      root = vec2(x, 104 - height * height * mix(75, 40, nearness))
      return Frond {
        root,
        angle: lean * 3.4 - 1.57,
        length: 15 + nearness * 6,
        width: 4.5,
        nearness,
      }
    }

    length = mix(88, 42, nearness) * (0.45 + height * 0.55)
    Frond { root: vec2(x, 104), angle: lean * 0.6 - 1.57, length, width: 1.5, nearness }
  })
}

pub fn draw(edit pass: RenderPass, fronds: gpu.Buffer<Frond>, air: Air) {
  // Far things move less than the vine does when the viewer pans or zooms.
  size = air.view.size * (vine.garden_size.y / air.view.size.y).pow(0.6)
  middle = (air.view.top_left + air.view.size / 2).mix(vine.garden_size / 2, 0.6)
  pass.camera = Camera2d { top_left: middle - size / 2, size }
  pass.fill(pixel => sky(pixel.position_2d(), air))
  pass.draw_quads(
    fronds,
    :alpha,
    frond => frond.quad(air),
    (pixel, frond) => frond.color_at(pixel, air),
  )
}

fn haze(at: Vec2, air: Air) -> Rgb {
  high = rgb(0.24, 0.56, 0.66)
    .mix(rgb(0.3, 0.24, 0.46), air.dusk)
    .mix(rgb(0.006, 0.012, 0.05), air.night)
  low = rgb(0.9, 0.8, 0.42)
    .mix(rgb(1.1, 0.45, 0.2), air.dusk)
    .mix(rgb(0.025, 0.06, 0.14), air.night.sqrt())
  grass = rgb(0.1, 0.3, 0.12) * air.light * (1 - air.night * 0.7)
  high.mix(low, smoothstep(-15, 58, at.y)).mix(grass, smoothstep(48, 100, at.y))
}

fn sky(at: Vec2, air: Air) -> Rgb {
  from_sun = at - vec2(80 + air.sun.x * 78, 62 - air.sun.y * 48)
  beams = noise(vec2(from_sun.y.atan2(from_sun.x.abs()) * 9, air.time * 0.08))
  glare = exp(from_sun.length() * -0.03) * (0.2 + beams * 0.16) + exp(from_sun.length() * -0.2)
  drift = at * vec2(0.022, 0.07) + vec2(air.time * 0.012, 0)
  cloud = smoothstep(0.5, 0.85, noise(drift) * 0.7 + noise(drift * 2.7) * 0.3)
  sunshine = rgb(1, 0.85, 0.5).mix(rgb(1.2, 0.6, 0.25), air.dusk) * (1 - air.night)
  from_moon = (at - vec2(80 - air.sun.x * 60, 9)).length()
  moon = smoothstep(4.4, 3.6, from_moon) * 0.8 + exp(from_moon * -0.09) * 0.16
  haze(at, air).mix(air.light * (0.9 - air.night * 0.8), cloud * 0.45)
    + sunshine * glare
    + rgb(0.7, 0.8, 1) * (moon * air.night)
}

fn Frond.quad(self, air: Air) -> Quad {
  half = direction(@angle + sin(air.time * 0.5 + @root.x * 0.06) * 0.035) * (@length / 2)
  Quad { center: @root + half, across: half, down: half.perpendicular() * (@width * 6 / @length) }
}

fn Frond.color_at(self, pixel: Fragment, air: Air) -> Rgba {
  (along, at) = (pixel.uv.x, pixel.position_2d())
  across = local(pixel, vec2(1, 3)).y - (along * along - 0.5) * sin(@root.x * 7) * 2
  blur = mix(1.3, 0.5, @nearness) / @width
  outline = sin(along.pow(0.7) * 3.14)
  green = rgb(0.2, 0.42, 0.2).mix(rgb(0.02, 0.13, 0.1), smoothstep(35, 105, at.y)) * air.light
  color = haze(at, air).mix(green * (1 - air.night * 0.7), mix(0.3, 0.97, @nearness))
  color.with_alpha(smoothstep(blur, -blur, across.abs() - outline) * smoothstep(0, 0.3, outline))
}
