// The vine's leaves.
import graphics { Fragment }
import math { pi }
import shading { Quad, Rgb, Rgba, Vec2, fract, noise, rgb, saturate, sin, smoothstep, vec2, white }
import ../life/caterpillars { Caterpillar }
import ../life/vine
import ../rules/terms { LeafId, leaf_count }
import ./air { Air, haze_color }
import ./figure { Figure }
import ./shapes { coat, local, shadow, unturn }

// `scale` is 1 for a leaf that a caterpillar can live on. `eaten` runs from 0 to 1.
pub data Blade { center: Vec2, facing: Vec2, scale: F32 = 1, eaten: F32 = 0, haze: F32 = 0 }

const reach = vec2(17, 12)

const bites = 9

pub fn Blade.under(caterpillar: Caterpillar) -> Blade {
  leaf = vine.leaves[caterpillar.leaf]
  Blade { center: leaf.center, facing: leaf.facing, eaten: caterpillar.eaten }
}

pub Blade is Figure {
  fn quad(self, air: Air) -> Quad { air.breeze.quad(@center, @facing, reach * @scale) }

  fn color_at(self, pixel: Fragment, air: Air) -> Rgba? {
    at = local(pixel, reach)
    whole = outline(at)
    if whole > 1.2 { return none }

    bitten = if @eaten > 0 { @distance_to_bites(at) } else { 9 }
    edge = max(whole, -bitten)
    green = @green_at(at)
      .mix(rgb(0.25, 0.48, 0.12), smoothstep(-0.5, 0, whole) * 0.6)
      .mix(rgb(0.36, 0.3, 0.06), smoothstep(0.45, 0.1, bitten) * 0.8)
      .mix(haze_color, @haze)
    air.lit(coat(shadow(edge, 1.2, 0.3 * (1 - @haze)), green, air.cover(edge * @scale)))
  }
}

fn Blade.green_at(self, at: Vec2) -> Rgb {
  ribs = (fract((at.x - at.y.abs() * 0.75 - at.y * at.y * 0.035) / 4.2 + 0.3) - 0.5) * 4.2
  vein = max(
    smoothstep(0.34 - at.x * 0.014, 0.08, at.y.abs()),
    smoothstep(0.24, 0.03, ribs.abs()) * smoothstep(11, 0, at.y.abs()) * 0.7,
  )

  // The half that's turned to the sky is brighter, and the blade puffs up between its ribs.
  upward = smoothstep(-0.4, 0.4, at.y * -@facing.x) * 0.22 + sin(ribs * 1.5) * 0.05
  mottling = noise((at + @center) * 0.25) * 0.3 + noise(at * 3) * 0.05
  rgb(0.008, 0.085, 0.045)
    .mix(rgb(0.06, 0.25, 0.055), saturate(0.25 + upward + at.x * 0.016 + mottling))
    .mix(rgb(0.2, 0.42, 0.12), vein * 0.45)
}

// Bites open one after another along the edge, which leaves the middle for the ants to stand on.
fn Blade.distance_to_bites(self, at: Vec2) -> F32 {
  var nearest: F32 = 9
  for k in 0..bites {
    chance = fract(F32(k) * 0.618 + @center.x * 0.37)
    along = 0.2 + chance * 0.62
    side: F32 = if k % 2 == 0 { 1 } else { -1 }
    middle = vec2((along - 0.44) * vine.leaf_length, half_width(along) * side)
    radius = saturate(@eaten * F32(bites) - F32(k)) * (2.6 - chance * 0.9)
    nearest = min(nearest, (at - middle).length() - radius + 0.4)
  }

  nearest + sin(at.x * 5) * sin(at.y * 5) * 0.09
}

// The leaf that this place is deepest in, allowing for the breeze and a finger's width.
pub fn leaf_at(place: Vec2) -> LeafId? {
  distances = vine.leaves.map(leaf => outline(unturn(place - leaf.center, leaf.facing)))
  List
    .filled_by(leaf_count, leaf => LeafId(leaf))
    .filter(leaf => distances[leaf] < 1.5)
    .min_by(leaf => distances[leaf])
}

// A bright line round the adopted leaf, which night doesn't dim.
pub data LeafMark { center: Vec2, facing: Vec2 }

pub fn LeafMark.round(leaf: vine.Leaf) -> LeafMark {
  LeafMark { center: leaf.center, facing: leaf.facing }
}

pub LeafMark is Figure {
  fn quad(self, air: Air) -> Quad { air.breeze.quad(@center, @facing, reach) }

  fn color_at(self, pixel: Fragment, air: Air) -> Rgba? {
    // It runs just inside the edge, since `outline` is rough outside the lobes.
    ward_line((outline(local(pixel, reach)) + 0.5).abs(), air)
  }
}

// The line that marks what has to do with the ward, at this distance from its middle.
pub fn ward_line(band: F32, air: Air) -> Rgba {
  edged = coat(shadow(band - 0.7, 0.5, 0.5), white, air.cover(band - 0.6))
  coat(edged, rgb(1, 0.04, 0.36), air.cover(band - 0.36))
}

// The distance from the edge of a whole leaf. Shearing it backward makes the lobes at its base.
fn outline(at: Vec2) -> F32 {
  along = (at.x + at.y.abs() * 0.42 * smoothstep(2, -12, at.x)) / vine.leaf_length + 0.4
  if along < 0 { return vec2(along * vine.leaf_length, at.y * 0.6).length() }
  if along > 1 { return vec2((along - 1) * vine.leaf_length, at.y).length() }
  slope = (half_width(along + 0.01) - half_width(along)) * 100 / vine.leaf_length
  (at.y.abs() - half_width(along)) / vec2(1, slope).length()
}

fn half_width(along: F32) -> F32 {
  9.3 * sin(saturate(along).pow(0.58) * pi) * (1 - smoothstep(0.7, 1.1, along) * 0.5)
}
