// The turning points in a caterpillar's life.
import ./caterpillars { Caterpillar }

pub type Outcome = opened(wings: Int) | defended(guards: Int) | taken(guards: Int)

pub data Event { who: Caterpillar, outcome: Outcome }
