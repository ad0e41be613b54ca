// The caterpillar that the viewer raises. Nothing here can touch the market, so a ward deals with
// the ants on the same terms as any other.
import ../rules/haggling { Orders }
import ../rules/market { Market }
import ../rules/terms { LeafId }
import ./caterpillars { Caterpillar }
import ./events { Event }

const lives_compared = 10

// `orders` are the latest that were given, which it may not have heeded yet.
pub data Ward { leaf: LeafId, orders: Orders, is_from_egg: Bool }

// `wild_mean` is none if no life that was never a ward had finished by then.
pub data Report { ending: Event, wild_mean: Int? }

pub data Best { who: Caterpillar, wings: Int }

// This has room for one leaf, so there can't be two wards.
pub type Charge = nobody | awaiting(LeafId) | raising(Ward) | reporting(Report)

// `wild_wings` has the butterflies of each of the last lives that were never wards.
pub type Adoption {
  pub readonly charge: Charge = :nobody,
  pub readonly best: Best? = none,
  wild_wings: List<Int> = [],
}
  claim @wild_wings.size <= 10
  // The viewer never loses a best, except to a better one.
  claim every pub method {
    if old @best is some(was) {
      @best is some(now) and (now.wings > was.wings or identical(now, was))
    }
  }

pub fn Adoption.new() -> Adoption { Adoption {} }

// The leaf that has the ward, or will have.
pub fn Adoption.leaf(self) -> LeafId? {
  match @charge {
    :nobody | :reporting(_) => none
    :awaiting(leaf) => leaf
    :raising(ward) => ward.leaf
  }
}

pub fn Adoption.orders_for(self, leaf: LeafId) -> Orders? {
  claim result
    == if @charge is :raising(ward) and ward.leaf == leaf { some(ward.orders) } else { none }

  if @charge is :raising(ward) and ward.leaf == leaf { ward.orders } else { none }
}

// Returns false if there's a ward already, or one is awaited.
pub fn Adoption.adopt(edit self, edit tenant: Caterpillar, market: Market) -> Bool {
  spec was = old tenant
  claim result == (old @charge is not :awaiting(_) | :raising(_))
  claim if not result {
    identical(self, old self) and identical(tenant, was)
  } else if was.stage is :egg | :feeding {
    @charge is :raising(ward)
      and ward.leaf == was.leaf
      and ward.is_from_egg == (was.stage == :egg)
      and tenant.wardship.was_ward
      and ward.orders.rate == (if was.stage == :egg { 1 } else { market.purses[was.leaf].rate })
      and ward.orders.guards == was.guards_wanted(market)
  } else {
    @charge == :awaiting(was.leaf) and identical(tenant, was)
  }

  if @leaf() is not none { return false }
  if tenant.stage is :egg | :feeding {
    @take_in(edit tenant, market)
  } else {
    @charge = :awaiting(tenant.leaf)
  }

  true
}

// It heeds its first orders at once, so that an alarm can't change what it wants before its beat.
fn Adoption.take_in(edit self, edit tenant: Caterpillar, market: Market) {
  rate = if tenant.stage == :egg { 1 } else { market.purses[tenant.leaf].rate }
  orders = Orders { rate, guards: tenant.guards_wanted(market) }
  (tenant.wardship.heeded, tenant.wardship.was_ward) = (orders, true)
  @charge = :raising(Ward { leaf: tenant.leaf, orders, is_from_egg: tenant.stage == :egg })
}

// Takes in the awaited egg, once it's laid.
pub fn Adoption.step(edit self, edit brood: [Caterpillar], market: Market) {
  claim if old @charge is :awaiting(leaf) and (old brood)[leaf].stage == :egg {
    @charge is :raising(ward)
      and ward.leaf == brood[leaf].leaf
      and ward.is_from_egg
      and ward.orders.rate == 1
  } else {
    identical(self, old self) and identical(brood, old brood)
  }

  if @charge is :awaiting(leaf) and brood[leaf].stage == :egg { @take_in(edit brood[leaf], market) }
}

pub fn Adoption.order(edit self, orders: Orders, brood: [Caterpillar]) {
  claim if old @charge is :raising(ward) and brood[ward.leaf].stage != :chrysalis {
    @charge == :raising(Ward { ..ward, orders })
  } else {
    identical(self, old self)
  }

  if @charge is :raising(ward) and brood[ward.leaf].stage != :chrysalis {
    @charge = :raising(Ward { ..ward, orders })
  }
}

// Gives up the ward or the wait for one, or dismisses the report.
pub fn Adoption.let_go(edit self) { @charge = :nobody }

pub fn Adoption.record(edit self, event: Event) {
  spec was = old self
  spec is_end = event.outcome is not :defended(_)
  spec wings = if event.outcome is :opened(count) { count } else { 0 }
  spec is_ward = was.charge is :raising(ward) and ward.leaf == event.who.leaf
  spec is_from_egg = was.charge is :raising(ward) and ward.is_from_egg

  // Only a ward that was raised from the egg and opened can set the best, and a tie isn't enough.
  spec is_better = was.best is not some(earlier) or wings > earlier.wings
  claim if is_ward and is_from_egg and event.outcome is :opened(_) and is_better {
    @best is some(best) and best.wings == wings and identical(best.who, event.who)
  } else {
    identical(@best, was.best)
  }

  // The end of the ward's life brings its report, and nothing else disturbs a ward or a report.
  claim if is_ward and is_end {
    @charge is :reporting(report)
      and identical(report.ending, event)
      and is_nearest_mean(report.wild_mean, was.wild_wings)
  } else {
    identical(@charge, was.charge)
  }

  // The mean is of the last ten finished lives that were never wards.
  claim if is_end and not event.who.wardship.was_ward {
    @wild_wings == was.wild_wings[max(was.wild_wings.size - 9, 0)..] + [wings]
  } else {
    @wild_wings == was.wild_wings
  }

  if event.outcome is :defended(_) { return }
  if @charge is :raising(ward) and ward.leaf == event.who.leaf {
    is_best = @best is not some(best) or event.wings() > best.wings
    if ward.is_from_egg and event.outcome is :opened(_) and is_best {
      @best = Best { who: event.who, wings: event.wings() }
    }

    @charge = :reporting(Report { ending: event, wild_mean: rounded_mean(@wild_wings) })
  }

  if not event.who.wardship.was_ward {
    @wild_wings.push(event.wings())
    if @wild_wings.size > lives_compared { _ = @wild_wings.remove(0) }
  }
}

spec fn is_nearest_mean(mean: Int?, counts: [Int]) -> Bool {
  whole = mean else return counts.is_empty()
  -counts.size <= 2 * (counts.sum() - whole * counts.size) < counts.size
}

fn rounded_mean(counts: [Int]) -> Int? {
  claim is_nearest_mean(result, counts)

  if counts.is_empty() { return none }
  (2 * counts.sum() + counts.size).floor_div(2 * counts.size)
}
