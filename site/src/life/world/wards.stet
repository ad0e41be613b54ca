// The viewer's ward, and the wasp that sets out for it.
part of world

// Returns false if there's a ward already, or one is awaited.
pub fn World.adopt(edit self, leaf: LeafId) -> ignorable Bool {
  claim identical(@market, old @market) and identical(@ants, old @ants)

  @adoption.adopt(edit @caterpillars[leaf], @market)
}

pub fn World.order(edit self, orders: Orders) {
  claim identical(self, World { ..old self, adoption: @adoption })

  @adoption.order(orders, @caterpillars)
}

pub fn World.let_go(edit self) {
  claim identical(self, World { ..old self, adoption: @adoption }) and @adoption.charge == :nobody

  @adoption.let_go()
}

pub fn World.feeding_ward(self) -> Caterpillar? {
  :raising(ward) = @adoption.charge else return none
  if @caterpillars[ward.leaf].stage == :feeding { @caterpillars[ward.leaf] } else { none }
}

fn send_own_wasp(edit prey: Caterpillar, edit about: List<Wasp>) {
  spec was = old prey
  claim if was.wardship.own_wasp == :waiting and was.stage == :feeding and old about.size < 10 {
    prey.wardship.own_wasp == :sent
      and about.size == old about.size + 1
      and about[about.size - 1].intent == :stalk(was.leaf)
  } else {
    identical(prey, was) and identical(about, old about)
  }

  if prey.wardship.own_wasp != :waiting or prey.stage != :feeding { return }
  if wasps.admit(edit about, Wasp.sent_for(prey)) { prey.wardship.own_wasp = :sent }
}
