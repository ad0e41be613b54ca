// The vine, which is a tree of joints that grows from the ants' nest. It never changes shape.
// Places are measured from the top left of the garden, with y running down.
import shading { Vec2, mix, smoothstep, vec2 }
import ../rules/terms { Stop }

pub const garden_size = vec2(160, 100)
pub const ground_y: F32 = 93
pub const nest = vec2(80, 91)
pub const leaf_length: F32 = 25

const joints_per_bend = 6

// Each stem passes through these points, and ends in a leaf. The first starts at the nest, and the
// others fork from an earlier stem.
const stems: List<List<(F32, F32)>> = [
  [(80, 91), (76, 83), (80, 73), (81, 63), (75, 54), (68, 45), (68, 36), (65, 30)],
  [(78, 77), (76, 68), (69, 61), (58, 61), (46, 61), (36, 55), (27, 53)],
  [(78, 77), (87, 71), (94, 63), (104, 61), (114, 63), (125, 59), (133, 54)],
  [(79, 59), (80, 55), (81, 51)],
  [(71, 62), (66, 64), (63, 68)],
  [(60, 61), (55, 58), (53, 54)],
  [(47, 61), (42, 63), (38, 66)],
  [(39, 57), (34, 50), (36, 42), (33, 35)],
  [(92, 65), (97, 66), (100, 70)],
  [(93, 64), (97, 55), (101, 45), (98, 36), (99, 30)],
  [(106, 61), (111, 59), (113, 55)],
  [(116, 63), (121, 63), (125, 66)],
  [(123, 60), (128, 52), (127, 43), (130, 35)],
]

// `depth` is the number of joints between this one and the nest, which is joint 0.
pub data Joint { at: Vec2, parent: Int, depth: Int }

// A leaf grows from `joint`, and `facing` points to its tip.
pub data Leaf { joint: Int, center: Vec2, facing: Vec2 }

data Plan { joints: List<Joint>, leaves: List<Leaf> }

const plan = grow()
pub const joints = plan.joints
pub const leaves = plan.leaves

fn grow() -> Plan {
  var grown: List<Joint> = [Joint { at: nest, parent: 0, depth: 0 }]
  var blades = List<Leaf>()
  for stem in stems {
    var parent = nearest_of(grown, vec2(stem[0].0, stem[0].1))
    for at in curve_through([(grown[parent].at.x, grown[parent].at.y)] + stem[1..]) {
      grown.push(Joint { at, parent, depth: grown[parent].depth + 1 })
      parent = grown.size - 1
    }

    tip = grown[parent]
    facing = (tip.at - grown[tip.parent].at).normalize_or_zero()
    blades.push(Leaf { joint: parent, center: tip.at + facing * (leaf_length * 0.4), facing })
  }

  Plan { joints: grown, leaves: blades }
}

// A Catmull-Rom spline, which leaves out the first point.
pub fn curve_through(corners: [(F32, F32)]) -> List<Vec2> {
  points = corners.map(((x, y)) => vec2(x, y))
  var curve = List<Vec2>()
  for bend in 1..points.size {
    (from, to) = (points[bend - 1], points[bend])
    setting_out = (to - points[max(bend - 2, 0)]) / 6
    arriving = (points[min(bend + 1, points.size - 1)] - from) / 6
    for k in 1..=joints_per_bend {
      t = F32(k) / F32(joints_per_bend)
      (a, b, c) = (from + setting_out, to - arriving, 1 - t)
      curve.push(from * c.powi(3) + a * (3 * c * c * t) + b * (3 * c * t * t) + to * t.powi(3))
    }
  }

  curve
}

fn nearest_of(choices: [Joint], at: Vec2) -> Int {
  var best = 0
  for k, joint in choices {
    if (joint.at - at).length_squared() < (choices[best].at - at).length_squared() { best = k }
  }

  best
}

pub fn nearest_joint(at: Vec2) -> Int { nearest_of(joints, at) }

pub fn joint_of(stop: Stop) -> Int {
  match stop {
    :leaf(leaf) => leaves[leaf].joint
    :puddle(joint) => joint
  }
}

// The next joint on the only way from one joint to another.
pub fn next_joint(from: Int, to: Int) -> Int {
  if from == to { return to }
  var ahead = to
  while joints[ahead].depth > joints[from].depth + 1 { ahead = joints[ahead].parent }
  if ahead != 0 and joints[ahead].parent == from { ahead } else { joints[from].parent }
}

// The stem's radius here.
pub fn Joint.girth(self) -> F32 { mix(1.45, 0.55, smoothstep(-5, 50, F32(@depth))) }

// The place that's this far toward the leaf's tip and to its right, from its center.
pub fn Leaf.place(self, offset: Vec2) -> Vec2 { @center + offset.rotate(@facing) }
