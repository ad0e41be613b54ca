// A creature that the viewer has picked out to follow.
import shading { Vec2 }
import ../rules/terms { AntId, LeafId }
import ./world { World }

const reach: F32 = 7

// Whichever caterpillar lives on a leaf is followed, from one generation to the next.
pub type Subject = caterpillar(LeafId) | ant(AntId)

pub fn Subject.at(self, world: World) -> Vec2 {
  match self {
    :caterpillar(leaf) => world.caterpillars[leaf].at()
    :ant(id) => world.ants[id].seen_at()
  }
}

pub fn Subject.radius(self, world: World) -> F32 {
  match self {
    :caterpillar(leaf) => world.caterpillars[leaf].body.length / 2 + 1.2
    :ant(_) => 3
  }
}

pub fn nearest(at: Vec2, world: World) -> Subject? {
  everyone = world.caterpillars.map(it => Subject.caterpillar(it.leaf))
    + world.ants.map(ant => Subject.ant(ant.id))
  everyone
    .filter(subject => (subject.at(world) - at).length() < reach)
    .min_by(subject => (subject.at(world) - at).length() - subject.radius(world) / 2)
}
