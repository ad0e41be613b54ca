// Where each ant goes, and when she puts a question to the market. Whether she takes a post or
// leaves one is the market's to say.
import math { tau }
import random { Rng }
import shading { Vec2, direction, mix, sin, smoothstep, vec2 }
import ../rules/market { Market }
import ../rules/memory { Note }
import ../rules/terms { AntId, LeafId, Stop, leaf_count }
import ../rules/worker { Worker }
import ./caterpillars { Caterpillar }
import ./spills
import ./tick { Tick }
import ./timetable
import ./vine
import ./wages
import ./walking { Walker }

const running_speed: F32 = 13
const leaf_speed: F32 = 8
const walking_away_speed: F32 = 2

// An ant with this many drops goes home rather than search, if she knows of no pay.
const heavy_load = 12

// She can smell how many have gone ahead to a leaf, and won't follow this many.
const long_queue = 3

// The numbers are seconds still to wait.
pub type Errand =
  | travel(Stop)
  | inquire(LeafId, wait: F32)
  | guard
  | drink(joint: Int)
  | go_home
  | rest(wait: F32)

// `waved_to` is the leaf that the viewer has waved her over to, until that wave is spent. `belly`
// follows the drops in her crop, smoothly, and `aside` is how far she's drawn from where she is, to
// keep clear of the others. Those two are only for show.
pub data Ant {
  id: AntId,
  body: Walker,
  errand: Errand,
  waved_to: LeafId? = none,
  belly: F32 = 0,
  aside: Vec2 = Vec2.zero(),
}

pub fn Ant.seen_at(self) -> Vec2 { @body.at + @aside }

// What an ant can sense. `queues` has the number of ants on their way to each leaf, apart from any
// who are waved there.
pub data Surroundings { now: Tick, brood: [Caterpillar], queues: [Int] }
  where queues.size == leaf_count

pub fn queues(colony: [Ant]) -> List<Int> {
  // No wave lengthens its ward's queue, so none puts off the ants who would have come by
  // themselves.
  claim result.size == leaf_count and every leaf: LeafId {
    result[leaf] == colony.count(ant => ant.errand == :travel(:leaf(leaf)) and ant.waved_to != leaf)
  }

  var counts = List.filled(leaf_count, 0)
  for ant in colony {
    if ant.errand is :travel(:leaf(leaf)) and ant.minds_queue_at(leaf) { counts[leaf] += 1 }
  }

  counts
}

// This is all that a wave changes, besides breaking a tie in `prospect`. Until it's spent, the
// ward's queue is nothing to her: she doesn't count toward it, and it doesn't put her off.
fn Ant.minds_queue_at(self, leaf: LeafId) -> Bool { @waved_to != leaf }

// A wave is spent once she has asked for a post, turns to another errand, or is content with her
// post at a beat. `finished` is the errand that she has given up for a new one in this tick, if
// any.
fn Ant.is_wave_spent(self, ward: LeafId, finished: Errand?, worker: Worker, now: Tick) -> Bool {
  has_asked = finished is some(:inquire(_, _))
  has_turned_aside = finished is not none and @errand != :travel(:leaf(ward))
  is_content = now.is_turn(@id) and worker.standing() == :steady
  has_asked or has_turned_aside or is_content
}

fn Ant.finds_crowded(self, stop: Stop, around: Surroundings) -> Bool {
  stop is :leaf(leaf) and around.queues[leaf] >= long_queue and @minds_queue_at(leaf)
}

// The best stop that she remembers, of those that are worth the walk. A tie goes to the ward that
// she's waved to.
fn Ant.prospect(self, worker: Worker, around: Surroundings) -> Note? {
  notes = worker.memory.notes
  best = try notes.first_where(note => note.rate > 0 and not @finds_crowded(note.stop, around))
  ward = @waved_to else return best
  notes.first_where(note => note.stop == :leaf(ward) and note.rate == best.rate) else best
}

fn Ant.has_better_prospect(self, stop: Stop, worker: Worker, around: Surroundings) -> Bool {
  @prospect(worker, around) is some(note) and note.rate > worker.memory.rate_at(stop)
}

pub fn Ant.new(id: AntId, edit dice: Rng) -> Ant {
  Ant { id, body: Walker(dice.below(vine.joints.size)), errand: :travel(:leaf(id % leaf_count)) }
}

pub fn Ant.step(edit self, edit market: Market, around: Surroundings, edit dice: Rng) {
  // No queue makes her write off the ward that she's waved to. She may when she asks for a post.
  spec was = old self
  claim before Market.apply(_, move) {
    if move is :write_off(_, :leaf(ward)) and was.waved_to == ward { was.errand is :inquire(_, _) }
  }

  if around.now.is_turn(@id) {
    @write_off_crowded_stops(edit market, around)
    market.apply(:reflect(@id))
  }

  @belly = mix(@belly, F32(market.workers[@id].crop), tick.seconds * 1.5)

  is_done = match @errand {
    :travel(stop) => @travel(stop, market.workers[@id], around)
    :inquire(leaf, wait) => @inquire(around.brood[leaf], wait, edit market, around)
    :guard => @guard(around.brood, market, around.now)
    :drink(joint) => @drink(joint, edit market, around)
    :go_home => @go_home(edit market, edit dice)
    :rest(wait) => {
      @errand = :rest(wait - tick.seconds)
      wait < 0
    }
  }

  finished = if is_done { some(@errand) } else { none }
  if is_done {
    @errand = @next_errand(market.workers[@id], around, edit dice)
  }

  if @waved_to is some(ward) and @is_wave_spent(ward, finished, market.workers[@id], around.now) {
    @waved_to = none
  }
}

// A place that others will reach first is no reason to leave a post, or to turn one down.
fn Ant.write_off_crowded_stops(self, edit market: Market, around: Surroundings) {
  claim timetable.passes_no_time()

  for note in copy market.workers[@id].memory.notes {
    if @finds_crowded(note.stop, around) and @errand != :travel(note.stop) {
      market.apply(:write_off(@id, note.stop))
    }
  }
}

fn Ant.next_errand(self, worker: Worker, around: Surroundings, edit dice: Rng) -> Errand {
  spec open = worker.memory.notes.filter(note => {
    note.rate > 0
      and not (note.stop is :leaf(leaf) and around.queues[leaf] >= 3 and @waved_to != leaf)
  })

  // Whatever tempted her away, she goes to get it: with room for more, she makes for the best pay
  // that she remembers, of the stops that have no queue or that she's waved to. A full ant goes
  // home.
  claim if worker.post is none and worker.crop < 18 and not open.is_empty() {
    any best in open {
      result == :travel(best.stop) and open.all(note => note.rate <= best.rate)
    }
  }

  claim if worker.post is none and worker.crop == 18 { result == :go_home }

  // A tie goes to the ward that she's waved to.
  claim if worker.post is none and worker.crop < 18 and @waved_to is some(ward) {
    every offer in open {
      if offer.stop == :leaf(ward) and open.all(note => note.rate <= offer.rate) {
        result == :travel(:leaf(ward))
      }
    }
  }

  if worker.post is not none { return :guard }
  if worker.is_full() { return :go_home }
  if @prospect(worker, around) is some(note) { return :travel(note.stop) }
  if worker.crop >= heavy_load or dice.chance(0.15) { return :go_home }

  // With nothing to go on, she tries the nearer of two leaves.
  (one, other) = (dice.below(leaf_count), dice.below(leaf_count))
  :travel(:leaf(if @distance_to(one) < @distance_to(other) { one } else { other }))
}

fn Ant.distance_to(self, leaf: LeafId) -> F32 { (vine.leaves[leaf].center - @body.at).length() }

// Each errand's function takes one step of it, and returns true when it's time to choose another.

fn Ant.travel(edit self, stop: Stop, worker: Worker, around: Surroundings) -> Bool {
  if around.now.is_turn(@id) and @has_better_prospect(stop, worker, around) { return true }

  // Some ants are quicker than others, which keeps them from marching in step.
  if not @body.follow_vine(vine.joint_of(stop), running_speed + F32(@id % 5) * 0.6) { return false }
  @errand = match stop {
    :leaf(leaf) => :inquire(leaf, 0.6)
    :puddle(joint) => :drink(joint)
  }

  false
}

// She walks up to the caterpillar, drums on it for a moment, and hears its offer.
fn Ant.inquire(
  edit self,
  host: Caterpillar,
  wait: F32,
  edit market: Market,
  around: Surroundings,
) -> Bool {
  if not @body.walk_to(vine.leaves[host.leaf].place(vec2(-7, F32(@id % 5) - 2)), leaf_speed) {
    return false
  }

  @errand = :inquire(host.leaf, wait - tick.seconds)
  if wait > 0 { return false }
  @write_off_crowded_stops(edit market, around)
  if host.asking_rate(market) > 0 {
    market.apply(:hear(@id, :leaf(host.leaf)))
    market.apply(:approach(@id, host.leaf))
  } else {
    market.apply(:write_off(@id, :leaf(host.leaf)))
  }

  true
}

fn Ant.guard(edit self, brood: [Caterpillar], market: Market, now: Tick) -> Bool {
  leaf = market.workers[@id].post else return true
  if market.workers[@id].is_walking_away() {
    _ = @body.walk_to(vine.joints[@body.joint].at, walking_away_speed)
  } else if brood[leaf].is_hunted() {
    @face_threat(brood[leaf], @station(brood[leaf], market, now))
  } else if @body.walk_to(@station(brood[leaf], market, now), leaf_speed) {
    @body.turn_to(brood[leaf].at() - @body.at)
  }

  false
}

// She keeps her jaws toward the wasp, and lunges when it comes close.
fn Ant.face_threat(edit self, host: Caterpillar, station: Vec2) {
  lunge = smoothstep(7, 3, (host.alarm.threat - host.at()).length()) * 0.6
  if @body.walk_to(station.mix(host.alarm.threat, lunge), leaf_speed * (1 + lunge * 2)) {
    @body.turn_to(host.alarm.threat - @body.at)
  }
}

// The guards space themselves round their caterpillar, and shift their places now and then.
fn Ant.station(self, host: Caterpillar, market: Market, now: Tick) -> Vec2 {
  rank = market.workers[..@id].count(other => other.post == host.leaf)
  shift = sin(F32((now.count + @id * 53) / 200 % 1000) * 2.4) * 0.45
  angle = (F32(rank) / F32(market.guards(host.leaf)) + 0.25) * tau + shift
  host.at() + (direction(angle) * vec2(host.body.length / 2 + 2.2, 4.1)).rotate(host.facing())
}

// A puddle pays on the same days that a caterpillar would, so their rates can be compared.
fn Ant.drink(edit self, joint: Int, edit market: Market, around: Surroundings) -> Bool {
  if wages.is_payday(@id, around.now) { market.apply(:sip(@id, joint)) }

  // She can see what's left, so her note on it is never out of date.
  market.apply(:hear(@id, :puddle(joint)))
  drops = market.puddles.get(joint) else return true
  middle = vine.joints[joint].at
  rim = middle + direction(F32(@id) * 2.4) * (spills.radius_for(drops) + 0.7)
  if @body.walk_to(rim, leaf_speed) { @body.turn_to(middle - @body.at) }

  worker = market.workers[@id]
  worker.is_full() or @has_better_prospect(:puddle(joint), worker, around)
}

fn Ant.go_home(edit self, edit market: Market, edit dice: Rng) -> Bool {
  if @body.follow_vine(0, running_speed) {
    market.apply(:unload(@id))
    @errand = :rest(F32(1.0 + dice.float() * 3.0))
  }

  false
}
