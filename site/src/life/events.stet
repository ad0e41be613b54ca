// The turning points in a caterpillar's life.
import ./caterpillars { Account, Caterpillar }

pub type Outcome = opened(wings: Int) | defended(guards: Int) | taken(guards: Int)

// If the event ends a life, `account` is as it stood just before the reserve was emptied.
pub data Event { who: Caterpillar, outcome: Outcome, account: Account = Account {} }

pub fn Event.wings(self) -> Int {
  if @outcome is :opened(count) { count } else { 0 }
}
