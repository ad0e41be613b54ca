// Helpers for the tests that set up a few creatures by hand, so that retuning can't move them.
import ../rules/market { Market }
import ../rules/terms { AntId, LeafId, Rate, leaf_count }
import ./caterpillars { Caterpillar }

// Every leaf has a steady caterpillar, which wants two guards.
pub fn feeding_brood() -> List<Caterpillar> {
  List.filled_by(leaf_count, leaf => Caterpillar {
    leaf,
    number: leaf,
    temper: :steady,
    stage: :feeding,
  })
}

// Gives a caterpillar 100 more drops, and has it offer this rate.
pub fn bid(edit market: Market, leaf: LeafId, rate: Rate) {
  for _ in 0..100 { market.apply(:graze(leaf)) }
  market.apply(:offer(leaf, rate))
}

// Has a guard's caterpillar pay her until she's full.
pub fn fill(edit market: Market, guard: AntId) {
  for _ in 0..18 { market.apply(:pay(guard)) }
}
