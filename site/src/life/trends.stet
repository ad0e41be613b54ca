// Which way each leaf's rate last went. That's only for its tag's arrow, and no creature reads it.
import ../rules/market { Market }
import ../rules/terms { LeafId, Rate }

// `rate` is the last that was seen. `direction` is 1 if it rose to that, and -1 if it fell.
pub data Trend { rate: Rate = 0, direction: Int = 0, ticks_since_change: Size = 0 }

// Takes in the rate at the end of a tick, whether haggling or a payday has moved it.
pub fn Trend.watch(edit self, rate: Rate) {
  if rate == @rate {
    @ticks_since_change += 1
  } else {
    self = Trend { rate, direction: if rate > @rate { 1 } else { -1 } }
  }
}

pub fn step(edit trends: [Trend], market: Market) {
  for leaf, edit trend in trends { trend.watch(market.purses[leaf].rate) }
}

pub spec fn are_up_to_date(trends: [Trend], market: Market) -> Bool {
  every leaf: LeafId { trends[leaf].rate == market.purses[leaf].rate }
}
