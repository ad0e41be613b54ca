// Helpers for cutting shapes out of quads. A shape is given by the distance to its edge, which is
// negative inside it. Paint is an Rgba whose color is already scaled by its alpha.
import graphics { Fragment }
import shading { Rgb, Rgba, Vec2, black, gray, mix, saturate, smoothstep, vec2 }

// The pixel's place from the center of a quad that reaches this far each way.
pub fn local(pixel: Fragment, reach: Vec2) -> Vec2 { (pixel.uv * 2 - 1) * reach }

// A direction in the garden, as it's seen by something that faces this way.
pub fn unturn(offset: Vec2, facing: Vec2) -> Vec2 {
  Vec2 { x: offset.dot(facing), y: offset.dot(facing.perpendicular()) }
}

pub fn mirrored(at: Vec2) -> Vec2 { Vec2 { x: at.x, y: at.y.abs() } }

// This is exact at the edge, and close enough elsewhere.
pub fn oval(at: Vec2, radii: Vec2) -> F32 {
  scaled = (at / radii).length()
  slope = (at / (radii * radii)).length()
  if slope < 0.0001 { -min(radii.x, radii.y) } else { scaled * (scaled - 1) / slope }
}

// A line with round ends, whose radius changes evenly along it.
pub fn limb(at: Vec2, from: Vec2, to: Vec2, from_radius: F32, to_radius: F32) -> F32 {
  along = saturate((at - from).dot(to - from) / max((to - from).length_squared(), 0.0001))
  (at - from.mix(to, along)).length() - mix(from_radius, to_radius, along)
}

// Lays a color over the paint that's there.
pub fn coat(under: Rgba, color: Rgb, coverage: F32) -> Rgba { under.mix(color.opaque(), coverage) }

pub fn shadow(distance: F32, softness: F32, depth: F32) -> Rgba {
  black.with_alpha(smoothstep(softness, -softness, distance) * depth)
}

// Shades a color as if it were on a glossy ball that's lit from the top left. `at` is the place on
// a ball of radius 1, as it's seen by something that faces this way.
pub fn rounded(color: Rgb, at: Vec2, facing: Vec2) -> Rgb {
  from_light = (at.rotate(facing) + vec2(0.25, 0.35)).length()
  color * mix(1.08, 0.42, smoothstep(0.35, 1.45, from_light))
    + gray(smoothstep(0.32, 0, from_light) * 0.22)
}
