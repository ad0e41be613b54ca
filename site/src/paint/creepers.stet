// The vine's young shoots, which sprawl behind it with their tendrils and flowers. Nothing lives on
// them.
import shading { Vec2, direction, mix, random }
import ../life/vine
import ./blossoms { Blossom }
import ./foliage { Blade }
import ./stems { Stroke }

const haze: F32 = 0.5

const paths: List<List<(F32, F32)>> = [
  [(78, 94), (62, 90), (44, 86), (42, 72), (44, 52), (42, 32), (44, 16), (36, 7), (20, 9), (8, 20)],
  [(82, 94), (96, 91), (116, 86), (120, 72), (124, 48), (116, 28), (120, 13), (138, 6), (154, 14)],
  [(76, 95), (50, 93), (24, 90), (9, 80), (8, 64), (-6, 52), (-12, 32), (-26, 20)],
  [(84, 95), (112, 94), (140, 90), (152, 78), (153, 62), (166, 50), (170, 30), (186, 18)],
  [(82, 92), (90, 80), (89, 60), (92, 48), (78, 32), (80, 18), (78, 6), (84, -8)],
]

pub data Shoots {
  strokes: List<Stroke> = [],
  leaves: List<Blade> = [],
  blossoms: List<Blossom> = [],
}

pub fn grow() -> Shoots {
  var shoots = Shoots {}
  for number, path in paths { shoots.add_creeper(vine.curve_through(path), number * 1000) }

  // The vine's own stems put out a tendril here and there.
  for k in 14..vine.joints.size by 17 {
    joint = vine.joints[k]
    along = (joint.at - vine.joints[joint.parent].at).normalize_or_zero()
    shoots.add_tendril(joint.at, along, if k % 2 == 0 { 1 } else { -1 })
  }

  shoots
}

fn Shoots.add_creeper(edit self, points: [Vec2], seed: Int) {
  for k in 1..points.size {
    (from, to) = (points[k - 1], points[k])
    @strokes.push(Stroke { from, to, radius: mix(0.6, 0.2, F32(k) / F32(points.size)), haze })
    along = (to - from).normalize_or_zero()
    side: F32 = if k / 2 % 2 == 0 { 1 } else { -1 }
    outward = along.rotate(direction(side * (0.6 + random(seed + k) * 0.7)))
    if k == points.size - 1 or k % 11 == 5 { @add_tendril(to, along, -side) }
    if k % 2 == 0 { @add_leaf(to, outward, 0.2 + random(seed + k + 100) * 0.2) }
    if k % 8 == 7 { @add_blossom(to, outward, random(seed + k + 200)) }
  }
}

fn Shoots.add_leaf(edit self, at: Vec2, facing: Vec2, scale: F32) {
  stalk_end = at + facing * 1.6
  @strokes.push(Stroke { from: at, to: stalk_end, radius: 0.16, haze })
  center = stalk_end + facing * (vine.leaf_length * 0.4 * scale)
  @leaves.push(Blade { center, facing, scale, haze: haze + 0.3 - scale })
}

fn Shoots.add_blossom(edit self, at: Vec2, outward: Vec2, chance: F32) {
  @strokes.push(Stroke { from: at, to: at + outward * 3, radius: 0.16, haze })
  @blossoms.push(Blossom { at: at + outward * 3, facing: outward, radius: 2.5 + chance, chance })
}

// A tendril bends more and more tightly, which winds it into a spiral.
fn Shoots.add_tendril(edit self, start: Vec2, along: Vec2, side: F32) {
  var at = start, heading = along.rotate(direction(side * 0.9))
  for k in 0..40 {
    done = F32(k) / 40
    heading = heading.rotate(direction(side * (0.05 - done * done * 0.95)))
    next = at + heading * mix(0.62, 0.3, done)
    @strokes.push(Stroke { from: at, to: next, radius: mix(0.24, 0.1, done), haze: 0.3 })
    at = next
  }
}
