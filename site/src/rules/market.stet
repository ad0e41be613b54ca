// Every drop of syrup on the vine, and who is guarding whom. Other modules can read a Market, but
// can only change it by `apply`, so what promises.stet says of that holds whatever they do.
import ./memory { Note }
import ./promises
import ./terms { AntId, LeafId, Rate, Stop, ant_count, leaf_count }
import ./worker { Standing, Worker }

const puddle_rate = 4

// A caterpillar's side of the bargain. It never offers more than it has, so an empty leaf offers
// nothing. `grazed` and `paid` count the drops that have come and gone in this caterpillar's life.
pub data Purse { reserve: Size = 0, rate: Rate = 0, grazed: Size = 0, paid: Size = 0 }
  where rate <= reserve

pub type Fate = opened | taken

// No move carries a note, so a caller can't make one up. An ant hears the rate that a stop really
// offers, writes a stop off as having no place for her, or is given another ant's note on it.
pub type Move =
  | tick
  | graze(LeafId)
  | offer(LeafId, Rate)
  | end(LeafId, Fate)
  | hear(AntId, Stop)
  | write_off(AntId, Stop)
  | tip(teller: AntId, listener: AntId, about: Stop)
  | approach(AntId, LeafId)
  | pay(AntId)
  | reflect(AntId)
  | sip(AntId, joint: Int)
  | unload(AntId)
  | spill(joint: Int, drops: Size)

// The last five fields are running totals, of where drops have come from and where they've gone.
pub type Market {
  pub readonly purses: List<Purse>,
  pub readonly workers: List<Worker>,
  pub readonly puddles: Map<Int, Size> = Map(),
  pub readonly grazed: Int = 0,
  pub readonly spilled: Int = 0,
  pub readonly in_nest: Int = 0,
  pub readonly in_wings: Int = 0,
  pub readonly in_wasps: Int = 0,
} where purses.size == leaf_count and workers.size == ant_count
  // No drop is ever made from nothing, or lost.
  claim @grazed + @spilled
    == @purses.sum(purse => purse.reserve)
      + @workers.sum(ant => Int(ant.crop))
      + @puddles.values().sum()
      + @in_nest
      + @in_wings
      + @in_wasps
  // Every caterpillar's own account balances too.
  claim every purse in @purses { purse.grazed == purse.paid + purse.reserve }
  // These rules about posts also bind any method that's added later.
  claim every pub method {
    every ant: AntId { promises.gives_warning(old self, self, ant) }
  }
  claim every pub method {
    every ant: AntId { promises.is_loyal(old self, self, ant) }
  }
  claim every pub method {
    every ant: AntId { promises.has_one_post(old self, self, ant) }
  }

pub fn Market.new() -> Market {
  Market { purses: List.filled(leaf_count, Purse {}), workers: List.filled(ant_count, Worker {}) }
}

pub fn Market.apply(edit self, move: Move) {
  // Posts.
  claim every ant: AntId { promises.leaves_slowly(old self, self, ant, move) }
  claim every ant: AntId { promises.takes_a_fair_offer(old self, self, ant, move) }
  claim if move is :reflect(ant) { promises.answers_to_the_pay(old self, self, ant) }

  // Drops.
  claim every leaf: LeafId { promises.sets_its_own_rate(old self, self, leaf, move) }
  claim every leaf: LeafId { promises.loses_only_wages(old self, self, leaf, move) }
  claim every leaf: LeafId { promises.grows_only_by_grazing(old self, self, leaf, move) }
  claim if move is :pay(ant) { promises.is_paid_in_full(old self, self, ant) }
  claim every ant: AntId { promises.gains_only_her_due(old self, self, ant, move) }
  claim every ant: AntId { promises.keeps_her_pay(old self, self, ant, move) }
  claim if move is :sip(ant, joint) { promises.sips_what_she_smelled(old self, self, ant, joint) }
  claim promises.keeps_true_totals(old self, self, move)
  claim every leaf: LeafId { promises.keeps_a_true_account(old self, self, leaf, move) }

  // Notes.
  claim every ant: AntId { promises.keeps_true_notes(old self, self, ant, move) }
  claim every ant: AntId { promises.forgets_only_for_cause(old self, self, ant, move) }
  claim every ant: AntId { promises.takes_note(old self, self, ant, move) }

  match move {
    :tick => @tick()
    :graze(leaf) => @graze(leaf)
    :offer(leaf, rate) => @purses[leaf].rate = min(rate, @purses[leaf].reserve)
    :end(leaf, fate) => @end(leaf, fate)
    :hear(ant, stop) => @workers[ant].memory.learn(Note { stop, rate: @rate_at(stop) })
    :write_off(ant, stop) => @workers[ant].memory.learn(Note { stop, rate: 0 })
    :tip(teller, listener, stop) => @tip(teller, listener, stop)
    :approach(ant, leaf) => @workers[ant].consider_offer(leaf, @purses[leaf].rate)
    :pay(ant) => @pay(ant)
    :reflect(ant) => @reflect(ant)
    :sip(ant, joint) => @sip(ant, joint)
    :unload(ant) => @unload(ant)
    :spill(joint, drops) => @spill(joint, drops)
  }
}

// All who guard this caterpillar, whatever their standing.
pub fn Market.guards(self, leaf: LeafId) -> Int { @workers.count(ant => ant.post == leaf) }

// Those who stand their ground against a wasp, whether they're steady or on notice.
pub fn Market.defenders(self, leaf: LeafId) -> Int {
  @workers.count(ant => ant.post == leaf and not ant.is_walking_away())
}

pub fn Market.guards_who_are(self, leaf: LeafId, standing: Standing) -> Int {
  @workers.count(ant => ant.post == leaf and ant.standing() == standing)
}

// A puddle that's nearly dry only offers what's left.
fn Market.rate_at(self, stop: Stop) -> Rate {
  match stop {
    :leaf(leaf) => @purses[leaf].rate
    :puddle(joint) => min(@puddles.get(joint) else 0, puddle_rate)
  }
}

fn Market.tick(edit self) {
  for edit ant in @workers { ant.memory.fade() }
}

fn Market.graze(edit self, leaf: LeafId) {
  @purses[leaf].reserve += 1
  @purses[leaf].grazed += 1
  @grazed += 1
}

fn Market.end(edit self, leaf: LeafId, fate: Fate) {
  match fate {
    :opened => @in_wings += @purses[leaf].reserve
    :taken => @in_wasps += @purses[leaf].reserve
  }

  @purses[leaf] = Purse {}
}

fn Market.tip(edit self, teller: AntId, listener: AntId, stop: Stop) {
  note = @workers[teller].memory.note_on(stop) else return
  @workers[listener].memory.learn(note)
}

fn Market.pay(edit self, ant: AntId) {
  leaf = @workers[ant].post else return
  purse = @purses[leaf]
  wage = @workers[ant].swallow(purse.rate)
  reserve = purse.reserve - wage
  @purses[leaf] = Purse {
    ..purse,
    reserve,
    rate: min(purse.rate, reserve),
    paid: purse.paid + wage,
  }
}

// One beat passes in an ant's mind.
fn Market.reflect(edit self, ant: AntId) {
  if @workers[ant].post is some(leaf) { @workers[ant].consider_leaving(@purses[leaf].rate) }
}

fn Market.sip(edit self, ant: AntId, joint: Int) {
  if @workers[ant].post is not none { return }
  drops = @puddles.get(joint) else return
  left = drops - @workers[ant].swallow(@rate_at(:puddle(joint)))
  if left == 0 { _ = @puddles.swap_remove(joint) } else { @puddles[joint] = left }
}

fn Market.unload(edit self, ant: AntId) {
  if @workers[ant].post is not none { return }
  @in_nest += @workers[ant].crop
  @workers[ant].crop = 0
}

fn Market.spill(edit self, joint: Int, drops: Size) {
  @puddles.get_or_insert(joint, 0) += drops
  @spilled += drops
}
