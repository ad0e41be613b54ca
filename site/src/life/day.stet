// The time of day. The world begins on a morning.
import math { tau }
import shading { Vec2, direction, smoothstep }

pub const day_seconds = 200.0

// The sun goes round a circle that's raised above the horizon, so days are longer than nights.
// x runs from -1 in the morning to 1 in the evening, and y is its height.
pub fn sun(time: F64) -> Vec2 {
  turned = direction(F32(time % day_seconds / day_seconds) * tau + 0.35)
  Vec2 { x: -turned.x, y: turned.y + 0.75 }
}

// This is 0 by day, and 1 in the middle of the night.
pub fn darkness(time: F64) -> F32 { smoothstep(0.2, -0.15, sun(time).y) }

pub fn is_night(time: F64) -> Bool { sun(time).y < 0 }
