// The viewer waves an ant over to their ward. That only tells her its offer and turns her steps, so
// whether she's taken on, or leaves another post for it, is still the market's to say.
import ../rules/market { Market }
import ../rules/memory { Note }
import ../rules/worker { Worker }
import ./ants { Ant }
import ./caterpillars { Caterpillar }

pub type Refusal = own_guard | full | no_offer | no_place

// One who's `on_guard` for another caterpillar has heard the offer, but hasn't set off.
pub type Answer = coming | on_guard | refused(Refusal)

pub fn wave(edit ant: Ant, edit market: Market, ward: Caterpillar) -> Answer {
  spec was = old ant
  spec her = (old market).workers[was.id]
  spec rate = (old market).purses[ward.leaf].rate
  spec steady =
    (old market).workers.count(it => it.post == ward.leaf and it.doubt == 0 and it.crop < 18)

  // It's refused for the first of four reasons that's true, and for no other.
  claim result
    == if her.post == ward.leaf {
      Answer.refused(:own_guard)
    } else if her.crop == 18 {
      Answer.refused(:full)
    } else if rate == 0 {
      Answer.refused(:no_offer)
    } else if steady >= ward.guards_wanted(old market) {
      Answer.refused(:no_place)
    } else if her.post is none {
      Answer.coming
    } else {
      Answer.on_guard
    }

  // She keeps the offer as she would any news, unless she has three notes that pay as well.
  claim if result is not :refused(_) {
    notes = market.workers[was.id].memory.notes
    notes.has(Note { stop: :leaf(ward.leaf), rate })
      or (notes.size == 3 and notes.all(note => note.rate >= rate))
  }

  // Only her errand and her wave change, so she has to walk there.
  spec is_asking = was.errand is :inquire(leaf, _) and leaf == ward.leaf
  claim if result is :refused(_) {
    identical(ant, was)
  } else if result == :coming and not is_asking {
    identical(ant, Ant { ..was, errand: :travel(:leaf(ward.leaf)), waved_to: ward.leaf })
  } else {
    identical(ant, Ant { ..was, waved_to: ward.leaf })
  }

  worker = market.workers[ant.id]
  if worker.post == ward.leaf { return :refused(:own_guard) }
  if worker.is_full() { return :refused(:full) }
  if market.purses[ward.leaf].rate == 0 { return :refused(:no_offer) }
  if ward.asking_rate(market) == 0 { return :refused(:no_place) }

  market.apply(:hear(ant.id, :leaf(ward.leaf)))
  ant.waved_to = ward.leaf

  // No guard leaves without warning, even for the viewer.
  if worker.post is not none { return :on_guard }

  // One who has already reached its leaf would have to walk back to the stalk.
  is_there = ant.errand is :inquire(leaf, _) and leaf == ward.leaf
  if not is_there { ant.errand = :travel(:leaf(ward.leaf)) }
  :coming
}

// Every reserve, account, crop, puddle, total and post is as it was.
pub spec fn changes_only_notes(before: Market, after: Market) -> Bool {
  identical(after.purses, before.purses)
    and identical(after.puddles, before.puddles)
    and (after.in_nest, after.in_wings, after.in_wasps)
      == (before.in_nest, before.in_wings, before.in_wasps)
    and every k, worker in after.workers {
      identical(worker, Worker { ..before.workers[k], memory: worker.memory })
    }
}
