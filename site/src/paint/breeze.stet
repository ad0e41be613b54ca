// The breeze, which moves where things are drawn, and so where they're tapped.
import shading { Quad, Vec2, sin, smoothstep, vec2 }
import ../life/vine

pub data Breeze { time: F32 }

// An F32 is too coarse for a large time, so its clock starts over every few hours.
pub fn Breeze.at(time: F64) -> Breeze { Breeze { time: F32(time % 20_000.0) } }

// Where the breeze has moved a point of the vine to. The root stays still.
pub fn Breeze.sway(self, at: Vec2) -> Vec2 {
  reach = smoothstep(5, 80, (at - vine.nest).length())
  gust = vec2(sin(@time * 0.7 + at.y * 0.03), sin(@time * 0.9 + at.x * 0.035) * 0.8)
  at + gust * (reach * 0.55)
}

// The quad for something that sways with the vine. `reach` is half its length and half its width.
pub fn Breeze.quad(self, at: Vec2, facing: Vec2, reach: Vec2) -> Quad {
  Quad { center: @sway(at), across: facing * reach.x, down: facing.perpendicular() * reach.y }
}
