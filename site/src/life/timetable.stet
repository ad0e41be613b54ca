// When things are due, for the claims of `World.step`. The periods are written out in ticks, sixty
// to a second, and share nothing with the code that they judge.
import ../rules/market { Market, Move }
import ../rules/terms { AntId }

// Each creature's turn comes 37 ticks before that of the one numbered below it.
pub spec fn is_beat(count: Int, creature: Int) -> Bool { (count + creature * 37) % 60 == 0 }

pub spec fn is_payday(count: Int, ant: AntId) -> Bool { (count + ant * 37) % 180 == 0 }

// There are three in each second with a guard, and two without.
pub spec fn is_mouthful(count: Int, leaf: Int, is_guarded: Bool) -> Bool {
  (count + leaf * 37) % 20 == 0 and (is_guarded or not is_beat(count, leaf))
}

// A caterpillar may withdraw its offer at any time, but only haggles on its beat. Sugar is only
// spilled by the viewer, between ticks.
pub spec fn is_due(count: Int, move: Move) -> Bool {
  match move {
    :reflect(ant) => is_beat(count, ant)
    :pay(ant) | :sip(ant, _) => is_payday(count, ant)
    :offer(leaf, rate) => rate == 0 or is_beat(count, leaf)
    :spill(_, _) => false
    else => true
  }
}

// These count the moves that have been made by the function that asks. There's exactly one for each
// ant whose time it is. `below` says how far a loop over the ants has got.

pub spec fn has_each_beat(count: Int, below: Int) -> Bool {
  every ant: AntId {
    Market.apply(move: :reflect(ant)).calls.size
      == if ant < below and is_beat(count, ant) { 1 } else { 0 }
  }
}

pub spec fn has_each_payday(count: Int, below: Int) -> Bool {
  every ant: AntId {
    Market.apply(move: :pay(ant)).calls.size
      == if ant < below and is_payday(count, ant) { 1 } else { 0 }
  }
}

pub spec fn passes_no_time() -> Bool {
  Market.apply(move: :tick).calls.size == 0 and every ant: AntId {
    Market.apply(move: :reflect(ant)).calls.size == 0
      and Market.apply(move: :pay(ant)).calls.size == 0
  }
}
