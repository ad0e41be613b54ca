// How one generation gives way to the next. Any butterfly on the wing may lay the next egg, so a
// temper that makes large clouds tends to spread along the vine.
import random { Rng }
import ../rules/haggling { Temper }
import ../rules/market { Market }
import ../rules/terms { LeafId, leaf_count }
import ./butterflies { Butterfly }
import ./caterpillars { Caterpillar }
import ./day
import ./tick { Tick }

const mutation_chance = 0.2

// A ripe chrysalis waits for daylight, so a night's worth of them open together at dawn. Each
// leaf's dawn comes a moment after the last one's.
pub fn is_ready_to_open(caterpillar: Caterpillar, now: Tick) -> Bool {
  caterpillar.stage == :chrysalis
    and caterpillar.age > caterpillars.ripening_seconds
    and not day.is_night(now.time())
    and not day.is_night(now.time() - F64(caterpillar.leaf) * 0.4)
}

pub fn open(edit chrysalis: Caterpillar, edit market: Market, edit dice: Rng) -> List<Butterfly> {
  spec kept = old market.purses[chrysalis.leaf].reserve

  // All that it kept goes into wings, at two drops to a butterfly.
  claim market.in_wings == old market.in_wings + kept and result.size == kept / 2
  claim chrysalis.stage == :gone and market.purses[chrysalis.leaf].reserve == 0
  claim before Market.apply(_, move) { move == :end(old chrysalis.leaf, :opened) }

  reserve = market.purses[chrysalis.leaf].reserve
  market.apply(:end(chrysalis.leaf, :opened))
  chrysalis.become(:gone)
  butterflies.cloud(chrysalis.at(), chrysalis.temper, reserve, edit dice)
}

pub fn step(edit flock: List<Butterfly>, edit brood: [Caterpillar], edit dice: Rng) {
  for edit butterfly in flock {
    leaf = butterfly.step() else continue
    brood[leaf] = egg(brood[leaf], butterfly.temper, edit dice)
  }

  flock.retain(butterfly => not butterfly.is_gone())
  for place in brood {
    is_vacant = place.stage == :gone and place.eaten == 0
    if is_vacant and not flock.any(butterfly => butterfly.nursery == place.leaf) {
      send_mother(edit flock, place.leaf, edit dice)
    }
  }
}

fn send_mother(edit flock: List<Butterfly>, leaf: LeafId, edit dice: Rng) {
  var free = List<Int>()
  for k, butterfly in flock {
    if butterfly.nursery is none and butterfly.lifetime - butterfly.age > 5 { free.push(k) }
  }

  if dice.choice(free) is some(chosen) {
    flock[chosen].nursery = leaf
  } else {
    flock.push(Butterfly { ..butterflies.stray(edit dice), nursery: leaf })
  }
}

fn egg(last_tenant: Caterpillar, mother: Temper, edit dice: Rng) -> Caterpillar {
  temper = if dice.chance(mutation_chance) {
    Temper.all[dice.below(Temper.all.size)]
  } else {
    mother
  }

  Caterpillar { leaf: last_tenant.leaf, number: last_tenant.number + leaf_count, temper }
}
