// Helpers for cutting shapes out of quads. A shape is given by the distance to its edge, which is
// negative inside it. Paint is an Rgba whose color is already scaled by its alpha.
import graphics { Fragment }
import shading { Rgb, Rgba, Vec2, black, mix, saturate, smoothstep }

// The pixel's place from the center of a quad that reaches this far each way.
pub fn local(pixel: Fragment, reach: Vec2) -> Vec2 { (pixel.uv * 2 - 1) * reach }

// A direction in the garden, as it's seen by something that faces this way.
pub fn unturn(offset: Vec2, facing: Vec2) -> Vec2 {
  Vec2 { x: offset.dot(facing), y: offset.dot(facing.perpendicular()) }
}

pub fn mirrored(at: Vec2) -> Vec2 { Vec2 { x: at.x, y: at.y.abs() } }

// This is exact at the edge, and close enough elsewhere.
pub fn oval(at: Vec2, radii: Vec2) -> F32 {
  scaled = (at / radii).length()
  slope = (at / (radii * radii)).length()
  if slope < 0.0001 { -min(radii.x, radii.y) } else { scaled * (scaled - 1) / slope }
}

// A line with round ends, whose radius changes evenly along it.
pub fn limb(at: Vec2, from: Vec2, to: Vec2, from_radius: F32, to_radius: F32) -> F32 {
  along = saturate((at - from).dot(to - from) / max((to - from).length_squared(), 0.0001))
  (at - from.mix(to, along)).length() - mix(from_radius, to_radius, along)
}

// Lays a color over the paint that's there.
pub fn coat(under: Rgba, color: Rgb, coverage: F32) -> Rgba { under.mix(color.opaque(), coverage) }

pub fn shadow(distance: F32, softness: F32, depth: F32) -> Rgba {
  black.with_alpha(smoothstep(softness, -softness, distance) * depth)
}
