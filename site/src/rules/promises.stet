// What is proved of every move in the market. Each promise compares the market before a move with
// the market after it. They read plain fields, and share no helpers with the code that they judge.
import ./market { Market, Move }
import ./memory { Note }
import ./terms { AntId, LeafId, Stop, crop_size }

// An ant never leaves a rate that beats every alternative she remembers, unless she's full. Going
// without pay is always an alternative, so a rate of nothing beats nothing.
pub spec fn is_loyal(before: Market, after: Market, ant: AntId) -> Bool {
  (was, now) = (before.workers[ant], after.workers[ant])
  leaf = was.post else return true
  rate = before.purses[leaf].rate
  is_best =
    rate > 0 and was.memory.notes.all(note => note.stop == Stop.leaf(leaf) or note.rate < rate)
  now.post == leaf or not is_best or was.crop == crop_size
}

// No caterpillar is deserted without warning. A guard only leaves after five beats of doubt, or
// five of notice once she's full.
pub spec fn gives_warning(before: Market, after: Market, ant: AntId) -> Bool {
  (was, now) = (before.workers[ant], after.workers[ant])
  was.post is none
    or now.post == was.post
    or was.doubt >= 5
    or (was.crop == crop_size and was.notice >= 5)
}

// The warning is as long as it seems. Both counts start from nothing at each post, and notice only
// runs while she's full. Nothing but a beat of her own adds to them or takes her from her post.
pub spec fn leaves_slowly(before: Market, after: Market, ant: AntId, move: Move) -> Bool {
  (was, now) = (before.workers[ant], after.workers[ant])
  if was.post is none {
    return now.post is none or (now.doubt == 0 and now.notice == 0)
  }

  if move != Move.reflect(ant) {
    return now.post == was.post and now.doubt == was.doubt and now.notice == was.notice
  }

  now.doubt <= was.doubt + 1
    and now.notice <= was.notice + if was.crop == crop_size { 1 } else { 0 }
}

// She has to give up one caterpillar before she takes another.
pub spec fn has_one_post(before: Market, after: Market, ant: AntId) -> Bool {
  (was, now) = (before.workers[ant], after.workers[ant])
  was.post is none or now.post is none or now.post == was.post
}

// A free ant takes the post that she asks for if it pays, she knows of no better, and she has room.
// She gets a post in no other way.
pub spec fn takes_a_fair_offer(before: Market, after: Market, ant: AntId, move: Move) -> Bool {
  (was, now) = (before.workers[ant], after.workers[ant])
  if was.post is not none { return true }
  :approach(asker, leaf) = move else return now.post is none
  rate = before.purses[leaf].rate
  is_outbid = was.memory.notes.any(note => note.stop != Stop.leaf(leaf) and note.rate > rate)
  is_fair = rate > 0 and not is_outbid and was.crop < crop_size
  if asker == ant and is_fair { now.post == leaf } else { now.post is none }
}

// A caterpillar's rate is its last offer, lowered only when its reserve can't cover that.
pub spec fn sets_its_own_rate(before: Market, after: Market, leaf: LeafId, move: Move) -> Bool {
  offered = match move {
    :offer(bidder, rate) if bidder == leaf => rate
    else => before.purses[leaf].rate
  }

  after.purses[leaf].rate == min(offered, after.purses[leaf].reserve)
}

// A payday moves the rate that was offered, or as much of it as she has room for, from the reserve
// of the caterpillar that she guards to her crop. An ant who guards nobody gets nothing.
pub spec fn is_paid_in_full(before: Market, after: Market, ant: AntId) -> Bool {
  (was, now) = (before.workers[ant], after.workers[ant])
  leaf = was.post else return now.crop == was.crop
  wage = min(before.purses[leaf].rate, crop_size - was.crop)
  now.crop == was.crop + wage and after.purses[leaf].reserve == before.purses[leaf].reserve - wage
}

// No ant gets another's pay, or drinks from a puddle while she's on guard.
pub spec fn gains_only_her_due(before: Market, after: Market, ant: AntId, move: Move) -> Bool {
  if after.workers[ant].crop <= before.workers[ant].crop { return true }
  match move {
    :pay(paid) => paid == ant
    :sip(drinker, _) => drinker == ant and before.workers[ant].post is none
    else => false
  }
}

// What she's been paid stays in her crop until she's off duty and unloads it, and then it all goes.
pub spec fn keeps_her_pay(before: Market, after: Market, ant: AntId, move: Move) -> Bool {
  (was, now) = (before.workers[ant], after.workers[ant])
  if move == Move.unload(ant) and was.post is none { now.crop == 0 } else { now.crop >= was.crop }
}

// While a caterpillar lives, nothing leaves its reserve but the pay of its own guards.
pub spec fn loses_only_wages(before: Market, after: Market, leaf: LeafId, move: Move) -> Bool {
  if after.purses[leaf].reserve >= before.purses[leaf].reserve { return true }
  match move {
    :pay(ant) => before.workers[ant].post == leaf
    :end(ended, _) => ended == leaf
    else => false
  }
}

// Only grazing adds to a reserve, so pay can't come back or go to another caterpillar.
pub spec fn grows_only_by_grazing(before: Market, after: Market, leaf: LeafId, move: Move) -> Bool {
  gain = after.purses[leaf].reserve - before.purses[leaf].reserve
  if move == Move.graze(leaf) { gain == 1 } else { gain <= 0 }
}

// A whole reserve goes to wings when it opens, and to the wasp when it's taken. No total changes
// but by its own move, so the books can't be balanced by making up an entry.
pub spec fn keeps_true_totals(before: Market, after: Market, move: Move) -> Bool {
  grazed = if move is :graze(_) { 1 } else { 0 }
  spilled = if move is :spill(_, drops) { drops } else { 0 }
  opened = if move is :end(leaf, :opened) { before.purses[leaf].reserve } else { 0 }
  taken = if move is :end(leaf, :taken) { before.purses[leaf].reserve } else { 0 }
  unloaded = if move is :unload(ant) {
    before.workers[ant].crop - after.workers[ant].crop
  } else {
    0
  }

  after.grazed == before.grazed + grazed
    and after.spilled == before.spilled + spilled
    and after.in_wings == before.in_wings + opened
    and after.in_wasps == before.in_wasps + taken
    and after.in_nest == before.in_nest + unloaded
    and if move is :end(leaf, _) { after.purses[leaf].reserve == 0 }
}

// An account has each drop that its caterpillar grazes, each that its own guards receive, and
// nothing else. The leaf's next tenant starts from nothing.
pub spec fn keeps_a_true_account(before: Market, after: Market, leaf: LeafId, move: Move) -> Bool {
  (was, now) = (before.purses[leaf], after.purses[leaf])
  if move is :end(ended, _) and ended == leaf { return now.grazed == 0 and now.paid == 0 }
  grazed = if move == Move.graze(leaf) { 1 } else { 0 }
  received = if move is :pay(ant) and before.workers[ant].post == leaf {
    after.workers[ant].crop - before.workers[ant].crop
  } else {
    0
  }

  now.grazed == was.grazed + grazed and now.paid == was.paid + received
}

// Loyalty isn't a trap. At each beat a guard who is full or knows of better pay comes closer to
// leaving. One who filled at her station stands there until she goes, whatever she's offered. One
// whose pay has been matched forgets her doubts, unless she has filled.
pub spec fn answers_to_the_pay(before: Market, after: Market, ant: AntId) -> Bool {
  (was, now) = (before.workers[ant], after.workers[ant])
  leaf = was.post else return true
  is_full = was.crop == crop_size
  if is_full and was.doubt == 0 {
    if was.notice >= 5 { return now.post is none }
    return now.post == leaf and now.doubt == 0 and now.notice == was.notice + 1
  }

  rate = before.purses[leaf].rate
  is_outbid = was.memory.notes.any(note => note.stop != Stop.leaf(leaf) and note.rate > rate)
  if rate > 0 and not is_outbid and not is_full { return now.post == leaf and now.doubt == 0 }
  if was.doubt >= 5 { now.post is none } else { now.doubt == was.doubt + 1 }
}

// What an ant with room for it would be paid here. A puddle pays four drops, while it lasts.
spec fn offer_at(market: Market, stop: Stop) -> Int {
  match stop {
    :leaf(leaf) => market.purses[leaf].rate
    :puddle(joint) => min(market.puddles.get(joint) else 0, 4)
  }
}

// A puddle pays a free ant the rate that it smells of, or as much of it as she has room for.
pub spec fn sips_what_she_smelled(before: Market, after: Market, ant: AntId, joint: Int) -> Bool {
  (was, now) = (before.workers[ant], after.workers[ant])
  sip = if was.post is none {
    min(offer_at(before, :puddle(joint)), crop_size - was.crop)
  } else {
    0
  }

  now.crop == was.crop + sip
    and (after.puddles.get(joint) else 0) == (before.puddles.get(joint) else 0) - sip
}

// The note that a move puts to an ant. It has the rate that its stop offers at that moment, or
// writes the stop off, or is an exact copy of the teller's, age and all.
spec fn is_news(market: Market, ant: AntId, move: Move, note: Note) -> Bool {
  match move {
    :hear(listener, stop) => {
      listener == ant
        and note.stop == stop
        and note.rate == offer_at(market, stop)
        and note.age == 0
    }
    :write_off(listener, stop) => listener == ant and note == Note { stop, rate: 0, age: 0 }
    :tip(teller, listener, stop) =>
      listener == ant and note.stop == stop and market.workers[teller].memory.notes.has(note)
    else => false
  }
}

spec fn is_a_tick_older(note: Note, earlier: Note) -> Bool {
  note.stop == earlier.stop and note.rate == earlier.rate and note.age == earlier.age + 1
}

// Nothing in an ant's memory is made up, and every note grows older with each tick, whoever has it.
pub spec fn keeps_true_notes(before: Market, after: Market, ant: AntId, move: Move) -> Bool {
  had = before.workers[ant].memory.notes
  every note in after.workers[ant].memory.notes {
    if move is :tick {
      had.any(earlier => is_a_tick_older(note, earlier))
    } else {
      had.has(note) or is_news(before, ant, move, note)
    }
  }
}

// An ant who forgot her alternatives would be loyal to anyone. She only drops a note when it's
// eight seconds old, for news of the same stop that's as fresh, or for three that pay as well.
pub spec fn forgets_only_for_cause(before: Market, after: Market, ant: AntId, move: Move) -> Bool {
  has = after.workers[ant].memory.notes
  every note in before.workers[ant].memory.notes {
    if move is :tick {
      note.age + 1 == 8 * 60 or has.any(later => is_a_tick_older(later, note))
    } else {
      is_kept_or_bettered(has, note) or any news: Note {
        is_news(before, ant, move, news) and news.stop == note.stop and news.age <= note.age
      }
    }
  }
}

spec fn is_kept_or_bettered(notes: [Note], note: Note) -> Bool {
  notes.has(note) or (notes.size == 3 and notes.all(other => other.rate >= note.rate))
}

// An ant keeps what she's told, unless she has fresher news of that stop, or three notes that pay
// as well.
pub spec fn takes_note(before: Market, after: Market, ant: AntId, move: Move) -> Bool {
  every news: Note {
    if is_news(before, ant, move, news) {
      is_kept_or_bettered(after.workers[ant].memory.notes, news)
        or before.workers[ant].memory.notes.any(
          note => note.stop == news.stop and note.age < news.age
        )
    }
  }
}
