// The viewer waves an ant over to their ward. That only tells her its offer and turns her steps, so
// whether she's taken on, or leaves another post for it, is still the market's to say.
import ../rules/market { Market }
import ./ants { Ant }
import ./caterpillars { Caterpillar }

pub type Refusal = own_guard | full | no_offer | no_place

// One who's `on_guard` for another caterpillar has heard the offer, but hasn't set off.
pub type Answer = coming | on_guard | refused(Refusal)

pub fn wave(edit ant: Ant, edit market: Market, ward: Caterpillar) -> Answer {
  worker = market.workers[ant.id]
  if worker.post == ward.leaf { return :refused(:own_guard) }
  if worker.is_full() { return :refused(:full) }
  if market.purses[ward.leaf].rate == 0 { return :refused(:no_offer) }
  if ward.asking_rate(market) == 0 { return :refused(:no_place) }

  market.apply(:hear(ant.id, :leaf(ward.leaf)))

  // No guard leaves without warning, even for the viewer.
  if worker.post is not none { return :on_guard }

  // One who has already reached its leaf would have to walk back to the stalk.
  is_there = ant.errand is :inquire(leaf, _) and leaf == ward.leaf
  if not is_there { ant.errand = :travel(:leaf(ward.leaf)) }
  :coming
}
