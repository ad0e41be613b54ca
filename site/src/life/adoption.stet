// The caterpillar that the viewer raises. Nothing here can touch the market, so a ward deals with
// the ants on the same terms as any other.
import ../rules/haggling { Orders }
import ../rules/market { Market }
import ../rules/terms { LeafId }
import ./caterpillars { Caterpillar }
import ./events { Event }

// `orders` are the latest that were given, which it may not have heeded yet.
pub data Ward { leaf: LeafId, orders: Orders }

// This has room for one leaf, so there can't be two wards.
pub type Charge = nobody | awaiting(LeafId) | raising(Ward)

pub type Adoption { pub readonly charge: Charge = :nobody }

pub fn Adoption.new() -> Adoption { Adoption {} }

// The leaf that has the ward, or will have.
pub fn Adoption.leaf(self) -> LeafId? {
  match @charge {
    :nobody => none
    :awaiting(leaf) => leaf
    :raising(ward) => ward.leaf
  }
}

pub fn Adoption.orders_for(self, leaf: LeafId) -> Orders? {
  claim result
    == if @charge is :raising(ward) and ward.leaf == leaf { some(ward.orders) } else { none }

  if @charge is :raising(ward) and ward.leaf == leaf { ward.orders } else { none }
}

// Returns false if there's a ward already, or one is awaited.
pub fn Adoption.adopt(edit self, edit tenant: Caterpillar, market: Market) -> Bool {
  spec was = old tenant
  claim result == (old @charge is not :awaiting(_) | :raising(_))
  claim if not result {
    identical(self, old self) and identical(tenant, was)
  } else if was.stage is :egg | :feeding {
    @charge is :raising(ward)
      and ward.leaf == was.leaf
      and ward.orders.rate == (if was.stage == :egg { 1 } else { market.purses[was.leaf].rate })
      and ward.orders.guards == was.guards_wanted(market)
  } else {
    @charge == :awaiting(was.leaf) and identical(tenant, was)
  }

  if @leaf() is not none { return false }
  if tenant.stage is :egg | :feeding {
    @take_in(edit tenant, market)
  } else {
    @charge = :awaiting(tenant.leaf)
  }

  true
}

// It heeds its first orders at once, so that an alarm can't change what it wants before its beat.
fn Adoption.take_in(edit self, edit tenant: Caterpillar, market: Market) {
  rate = if tenant.stage == :egg { 1 } else { market.purses[tenant.leaf].rate }
  orders = Orders { rate, guards: tenant.guards_wanted(market) }
  tenant.heeded = orders
  @charge = :raising(Ward { leaf: tenant.leaf, orders })
}

// Takes in the awaited egg, once it's laid.
pub fn Adoption.step(edit self, edit brood: [Caterpillar], market: Market) {
  if @charge is :awaiting(leaf) and brood[leaf].stage == :egg { @take_in(edit brood[leaf], market) }
}

pub fn Adoption.order(edit self, orders: Orders, brood: [Caterpillar]) {
  claim if old @charge is :raising(ward) and brood[ward.leaf].stage != :chrysalis {
    @charge == :raising(Ward { ..ward, orders })
  } else {
    identical(self, old self)
  }

  if @charge is :raising(ward) and brood[ward.leaf].stage != :chrysalis {
    @charge = :raising(Ward { ..ward, orders })
  }
}

pub fn Adoption.let_go(edit self) { @charge = :nobody }

pub fn Adoption.record(edit self, event: Event) {
  if event.outcome is :defended(_) { return }
  if @charge is :raising(ward) and ward.leaf == event.who.leaf { @charge = :nobody }
}
