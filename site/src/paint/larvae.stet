// Caterpillars, seen from above, with their eggs and chrysalises.
import graphics { Fragment }
import shading { Quad, Rgb, Rgba, Vec2, cos, direction, mix, rgb, sin, smoothstep, vec2, white }
import ../life/caterpillars { Caterpillar }
import ../rules/haggling { Temper }
import ./air { Air, shadow_offset }
import ./breeze { Breeze }
import ./figure { Figure, Solid, covers }
import ./shapes { coat, limb, local, mirrored, oval, rounded, shadow, unturn }

table color_of(temper: Temper) -> Rgb {
  :thrifty => rgb(0.72, 0.86, 0.12)
  :steady  => rgb(1, 0.88, 0.66)
  :wary    => rgb(0.78, 0.45, 0.92)
}

// The figure for a leaf's tenant, both to draw and to tap.
pub type Tenant = egg(Egg) | larva(Larva) | chrysalis(Chrysalis) | nobody

pub fn Tenant.of(it: Caterpillar) -> Tenant {
  match it.stage {
    :egg => :egg(Egg.of(it))
    :feeding => :larva(Larva.of(it))
    :chrysalis => :chrysalis(Chrysalis.of(it))
    :gone => :nobody
  }
}

pub fn Tenant.is_over(self, place: Vec2, breeze: Breeze) -> Bool {
  match self {
    :egg(egg) => covers(egg, place, breeze)
    :larva(larva) => covers(larva, place, breeze)
    :chrysalis(chrysalis) => covers(chrysalis, place, breeze)
    :nobody => false
  }
}

// These shaders measure in halves of the body's length, which is `scale`, with the head toward x.
pub data Larva { at: Vec2, facing: Vec2, scale: F32, color: Rgb, crawl: F32, fright: F32 }

const reach = vec2(1.6, 1)
const segments = 9
const face_radii = vec2(0.19, 0.22)
const ink = rgb(0.03, 0.02, 0.03)

pub fn Larva.of(it: Caterpillar) -> Larva {
  crawl = it.body.roamed * 2.6 + F32(it.number % 100)
  Larva {
    at: it.at(),
    facing: it.facing(),
    scale: it.body.length / 2,
    color: color_of(it.temper),
    crawl,
    fright: min(it.alarm.fright, 1),
  }
}

pub Larva is Figure {
  fn quad(self, air: Air) -> Quad { @quad_in(air.breeze) }

  fn color_at(self, pixel: Fragment, air: Air) -> Rgba? {
    at = @unbend(local(pixel, reach))
    fall = unturn(shadow_offset, @facing)
    var paint = shadow(oval(at - fall / @scale, vec2(1.05, 0.33)), 0.12, 0.5)
    for k in 0..segments { paint = @coat_segment(paint, at, k, air) }

    air.lit(@coat_tentacles(@coat_head(paint, at, air), at, air), glow: 0.3)
  }
}

pub Larva is Solid {
  fn quad_in(self, breeze: Breeze) -> Quad { breeze.quad(@at, @facing, reach * @scale) }

  fn is_solid_at(self, spot: Vec2) -> Bool {
    at = @unbend(spot * reach)
    for k in 0..segments {
      (on_it, radii) = @on_segment(at, k)
      if oval(on_it, radii) < 0 { return true }
    }

    oval(@on_face(at), face_radii) < 0
  }
}

// Its body curls from side to side as it crawls.
fn Larva.unbend(self, at: Vec2) -> Vec2 { at - vec2(0, at.x * at.x * sin(@crawl * 0.23) * 0.24) }

// The offset from the middle of a segment, and its radii. They're counted from the tail, and a wave
// of swelling travels up them.
fn Larva.on_segment(self, at: Vec2, segment: Int) -> (Vec2, Vec2) {
  along = F32(segment) / F32(segments - 1)
  wave = sin(@crawl - along * 5)
  width = 0.17 + sin(0.25 + along * 2.3) * 0.15 + wave * 0.012
  (at - vec2(mix(-0.82, 0.62, along) + wave * 0.025, 0), vec2(0.17, width))
}

fn Larva.on_face(self, at: Vec2) -> Vec2 { at - vec2(0.83 + sin(@crawl * 3) * 0.012, 0) }

fn Larva.coat_segment(self, under: Rgba, at: Vec2, segment: Int, air: Air) -> Rgba {
  (on_it, radii) = @on_segment(at, segment)
  spot = air.cover(((mirrored(on_it) - vec2(-0.06, radii.y * 0.56)).length() - 0.03) * @scale)
  skin = @color.mix(@color * @color * 0.45, max(spot, smoothstep(0.05, 0.02, on_it.y.abs()) * 0.6))
  color = rounded(skin, (on_it + vec2(0.04, 0)) / radii, @facing)
  coat(under, color, air.cover(oval(on_it, radii) * @scale))
}

fn Larva.coat_head(self, under: Rgba, at: Vec2, air: Air) -> Rgba {
  face = @on_face(at)
  eye = mirrored(face) - vec2(0.06, 0.1)
  feeler = limb(mirrored(face), vec2(0.12, 0.08), vec2(0.28, 0.17), 0.018, 0.012)
  var paint = coat(under, ink, air.cover(feeler * @scale))
  skin = rounded(@color.mix(rgb(1, 0.55, 0.25), 0.4), face / 0.22, @facing)
  paint = coat(paint, skin, air.cover(oval(face, face_radii) * @scale))
  paint = coat(paint, ink, air.cover((eye.length() - 0.052) * @scale))
  coat(paint, white, air.cover(((eye - vec2(0.014, 0.014)).length() - 0.014) * @scale))
}

// A frightened caterpillar puts out two tufted tentacles near its tail, to call for ants.
fn Larva.coat_tentacles(self, under: Rgba, at: Vec2, air: Air) -> Rgba {
  if @fright == 0 { return under }
  root = vec2(-0.68, 0.14)
  tip = root + vec2(-0.3, 0.4 + sin(air.time * 11) * 0.07) * @fright
  from_tip = mirrored(at) - tip
  tuft = from_tip.length() - (0.1 + cos(from_tip.y.atan2(from_tip.x) * 9) * 0.03) * @fright
  stalk = coat(under, white, air.cover(limb(mirrored(at), root, tip, 0.04, 0.025) * @scale))
  coat(stalk, rgb(1, 0.2, 0.25), air.cover(tuft * @scale))
}

// `ripeness` runs from 0 to 1, as the blue of the wings begins to show through.
pub data Chrysalis { at: Vec2, facing: Vec2, scale: F32, color: Rgb, ripeness: F32 }

fn Chrysalis.of(it: Caterpillar) -> Chrysalis {
  Chrysalis {
    at: it.at(),
    facing: it.facing().rotate(direction(sin(it.age * 14) * sin(it.age).powi(8) * 0.05)),
    scale: it.body.length * mix(0.5, 0.42, smoothstep(0, 2, it.age)),
    color: color_of(it.temper).mix(rgb(0.62, 0.36, 0.08), smoothstep(0, 3, it.age)),
    ripeness: smoothstep(3, caterpillars.ripening_seconds, it.age),
  }
}

pub Chrysalis is Figure {
  fn quad(self, air: Air) -> Quad { @quad_in(air.breeze) }

  fn color_at(self, pixel: Fragment, air: Air) -> Rgba? {
    at = local(pixel, reach)
    radii = shell_radii(at)
    shell = oval(at, radii)
    wing = oval(mirrored(at) - vec2(0.22, 0.27), vec2(0.58, 0.24))
    rings = smoothstep(0.7, 1, cos(at.x * 34 + at.y * at.y * 40)) * smoothstep(0, 0.02, wing)
    blue = rgb(0.03, 0.3, 1) * (0.9 + cos((at.y.abs() + at.x * 0.3) * 60) * 0.15)
    skin = @color.mix(blue, @ripeness * mix(0.25, 1, air.cover(wing * @scale)))
      * (1 - rings * 0.35 - smoothstep(0.025, 0, wing.abs()) * 0.5)
    silk = limb(at, vec2(0.05, -0.62), vec2(0.12, 0.62), 0.008, 0.008)

    halo = rgb(0.05, 0.3, 1) * (smoothstep(0.5, -0.2, shell).powi(2) * @ripeness)
    var paint = shadow(oval(at - unturn(shadow_offset, @facing) / @scale, radii), 0.12, 0.5)
    paint += (halo * (0.8 + sin(air.time * 3) * 0.3)).with_alpha(0)
    paint = coat(paint, rounded(skin, at / radii, @facing), air.cover(shell * @scale))
    air.lit(coat(paint, white, air.cover(silk * @scale) * 0.6), glow: @ripeness * 0.7)
  }
}

pub Chrysalis is Solid {
  fn quad_in(self, breeze: Breeze) -> Quad { breeze.quad(@at, @facing, reach * @scale) }

  fn is_solid_at(self, spot: Vec2) -> Bool { oval(spot * reach, shell_radii(spot * reach)) < 0 }
}

// It's wider toward its head.
fn shell_radii(at: Vec2) -> Vec2 { vec2(1, 0.34 + smoothstep(-1.1, 0.3, at.x) * 0.12) }

pub data Egg { at: Vec2, radius: F32, color: Rgb }

fn Egg.of(it: Caterpillar) -> Egg {
  color = white.mix(color_of(it.temper), smoothstep(1, 5, it.age))
  Egg { at: it.at(), radius: 0.3 + smoothstep(0, 0.4, it.age) * 0.9, color }
}

pub Egg is Figure {
  fn quad(self, air: Air) -> Quad { @quad_in(air.breeze) }

  fn color_at(self, pixel: Fragment, air: Air) -> Rgba? {
    at = local(pixel, vec2(2, 2))
    dimples = cos(at.y.atan2(at.x) * 12) * cos(at.length() * 16) * 0.12 * at.length()
    under = shadow((at - shadow_offset).length() - 1, 0.4, 0.5)
    shell = rounded(@color * (0.95 + dimples), at, vec2(1, 0))
    air.lit(coat(under, shell, air.cover((at.length() - 1) * @radius)), glow: 0.2)
  }
}

// Its quad is twice its size.
pub Egg is Solid {
  fn quad_in(self, breeze: Breeze) -> Quad { Quad.square(breeze.sway(@at), @radius * 2) }

  fn is_solid_at(self, spot: Vec2) -> Bool { spot.length() < 0.5 }
}
