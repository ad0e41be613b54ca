// Everything that lives on the vine. It has nothing on the GPU, so it outlasts the loss of one.
import ../rules/haggling { Temper }
import ../rules/market { Market }
import ../rules/terms { LeafId, leaf_count }
import ./caterpillars { Caterpillar }
import ./tick { Tick }

pub type World {
  pub readonly now: Tick = Tick {},
  pub readonly market: Market,
  pub readonly caterpillars: List<Caterpillar>,
}

// The first caterpillars are of all ages, so that the viewer doesn't wait long for wings.
pub fn World.new() -> World {
  var market = Market(), brood = List<Caterpillar>()
  for leaf in 0..leaf_count {
    age = 72 - leaf * 5 % leaf_count * 6
    for _ in 0..age * 2 { market.apply(:graze(leaf)) }
    brood.push(Caterpillar {
      leaf,
      number: leaf,
      temper: Temper.all[leaf % 3],
      stage: if age == 0 { :egg } else { :feeding },
      age: F32(age),
      length: caterpillars.length_for(age * 2),
    })
  }

  World { market, caterpillars: brood }
}

pub fn World.step(edit self) {
  @now.count += 1
  for edit caterpillar in @caterpillars { caterpillar.step(edit @market, @now) }
}
