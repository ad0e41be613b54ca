// The light and the breeze, which every shader shares so that the parts look like one place.
import shading { Camera2d, Rgb, Rgba, Vec2, rgb, smoothstep, vec2 }
import ../life/day
import ./breeze { Breeze }

// The shaders keep `time` by the breeze's clock. `pixel` is the size of one of the screen's pixels,
// in the garden's units.
pub data Air {
  breeze: Breeze,
  time: F32,
  view: Camera2d,
  pixel: F32,
  sun: Vec2,
  night: F32,
  dusk: F32,
  light: Rgb,
}

// The color that plants fade to with distance.
pub const haze_color = rgb(0.3, 0.48, 0.2)

// Shadows fall this way, whatever the hour.
pub const shadow_offset = vec2(0.3, 0.45)

pub fn Air.new(time: F64, view: Camera2d, pixels_high: Int) -> Air {
  (sun, night) = (day.sun(time), day.darkness(time))
  dusk = smoothstep(0.85, 0.2, sun.y)
  light = rgb(1.05, 1.02, 0.92).mix(rgb(1.1, 0.76, 0.6), dusk).mix(rgb(0.2, 0.3, 0.6), night)

  wind = Breeze.at(time)
  Air {
    breeze: wind,
    time: wind.time,
    view,
    pixel: view.size.y / F32(pixels_high),
    sun,
    night,
    dusk,
    light,
  }
}

// How much of a pixel is covered by a shape whose edge is this far away.
pub fn Air.cover(self, distance: F32) -> F32 { smoothstep(@pixel * 0.8, @pixel * -0.8, distance) }

// `glow` runs from 0 to 1, and keeps what the viewer is watching from being lost in the dark.
pub fn Air.lit(self, paint: Rgba, glow: F32 = 0) -> Rgba {
  (paint.rgb() * @light.mix(rgb(1, 0.96, 0.85), glow)).with_alpha(paint.a)
}
