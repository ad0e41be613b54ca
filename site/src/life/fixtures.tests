// Helpers for the tests that set up a few creatures by hand, so that retuning can't move them.
import ../rules/haggling { Temper }
import ../rules/market { Market }
import ../rules/terms { AntId, LeafId, Rate, leaf_count }
import ./caterpillars { Caterpillar }

// Every leaf has a steady caterpillar, which wants two guards.
pub fn feeding_brood() -> List<Caterpillar> {
  List.filled_by(leaf_count, leaf => Caterpillar {
    leaf,
    number: leaf,
    temper: :steady,
    stage: :feeding,
  })
}

// The caterpillar on leaf 2, which is Sorrel, when it has fed for this long.
pub fn fed_for(time: Duration, temper: Temper = :steady) -> Caterpillar {
  Caterpillar {
    leaf: 2,
    number: 2,
    temper,
    stage: :feeding,
    age: F32(time.ms()) / 1000,
    ticks_fed: time.ms() * 60 / 1000,
  }
}

// Gives a caterpillar 100 more drops, and has it offer this rate.
pub fn bid(edit market: Market, leaf: LeafId, rate: Rate) {
  for _ in 0..100 { market.apply(:graze(leaf)) }
  market.apply(:offer(leaf, rate))
}

// Has a guard's caterpillar pay her until she's full.
pub fn fill(edit market: Market, guard: AntId) {
  for _ in 0..18 { market.apply(:pay(guard)) }
}
