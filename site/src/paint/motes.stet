// Specks in the air, which are pollen by day and fireflies by night. They have no state, since the
// time alone says where each one is.
import graphics { Fragment }
import shading { Quad, Rgba, Vec2, mix, random, rgb, sin, smoothstep, vec2 }
import ./air { Air }
import ./figure { Figure }
import ./shapes { local }

pub data Mote { home: Vec2, phase: F32 }

pub fn scatter() -> List<Mote> {
  List.filled_by(110, k => Mote {
    home: vec2(random(k + 7000) * 220 - 30, 85 - random(k + 8000).powi(2) * 80),
    phase: random(k + 9000) * 100,
  })
}

pub fn Mote.at(self, time: F32) -> Vec2 {
  @home + vec2(
    sin(time * 0.11 + @phase) * 9 + sin(time * 0.43 + @phase * 3) * 2,
    sin(time * 0.19 + @phase * 2) * 5,
  )
}

pub Mote is Figure {
  fn quad(self, air: Air) -> Quad { Quad.square(@at(air.time), mix(0.8, 2.4, air.night)) }

  fn color_at(self, pixel: Fragment, air: Air) -> Rgba? {
    distance = local(pixel, vec2(1, 1)).length()
    blink = smoothstep(-0.2, 0.9, sin(air.time * 0.9 + @phase * 5))
    shine = smoothstep(0.22, 0.08, distance) + smoothstep(1, 0, distance).powi(3) * 0.3
    (rgb(0.5, 0.45, 0.3).mix(rgb(0.7, 1, 0.25), air.night) * (shine * blink)).with_alpha(0)
  }
}
