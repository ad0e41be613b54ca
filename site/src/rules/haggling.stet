// How a caterpillar sets its rate: just enough guards, at the lowest pay that keeps them.
import ./terms { Rate, top_rate }

// A temper is inherited. `ceiling` is the most that it will bid to call a guard back, when there's
// no wasp about.
pub table Temper | label: Str | usual_guards: Size | ceiling: Rate {
  thrifty        | "Thrifty"  | 1                  | 3
  steady         | "Steady"   | 2                  | 4
  wary           | "Wary"     | 3                  | 5
}

const extra_guards_for_wasps = 2
const beats_before_advertising = 4
const beats_before_a_cut = 5
const beats_before_calming = 2

// All tempers advertise up to the same rate. If one could outbid the rest for good, every ant would
// hold out for its few places.
const top_advertised_rate = 3

// `steady` and `tempted` count its guards of each standing. Full ones are left out, since no offer
// would keep them. `beats_held` is how long the rate has stood.
pub data Outlook {
  temper: Temper,
  steady: Size,
  tempted: Size = 0,
  is_hunted: Bool = false,
  beats_held: Size = 0,
}

pub const most_guards_wanted = 5

pub type GuardsWanted = Int where 0 <= it <= most_guards_wanted

// What the viewer tells a ward to offer and to want, in place of its own haggling.
pub data Orders { rate: Rate, guards: GuardsWanted }

pub fn guards_wanted(temper: Temper, is_hunted: Bool) -> GuardsWanted {
  claim result >= 1
  claim if is_hunted { result > temper.usual_guards } else { result == temper.usual_guards }

  temper.usual_guards + (if is_hunted { extra_guards_for_wasps } else { 0 })
}

pub fn Outlook.is_short(self) -> Bool { @steady < guards_wanted(@temper, @is_hunted) }

// The rate for the next beat.
pub fn next_rate(rate: Rate, outlook: Outlook) -> Rate {
  spec is_short = outlook.steady < guards_wanted(outlook.temper, outlook.is_hunted)

  // It pays more for a wasp, and to call back a guard that it needs.
  claim if outlook.is_hunted and is_short { result == min(rate + 1, top_rate) }
  claim if outlook.tempted > 0 and is_short and rate < outlook.temper.ceiling { result == rate + 1 }

  // It tries a lower rate once it has had enough guards for a while.
  claim if not outlook.is_hunted and not is_short and outlook.beats_held >= 5 {
    result == max(rate - 1, 1)
  }

  // It never cuts the pay under a wasp, or while a guard that it needs is walking away.
  claim if outlook.is_hunted or (is_short and outlook.tempted > 0) { result >= rate }

  // It never bids for guards that it doesn't need, or past its ceiling unless there's a wasp.
  claim if not is_short { result <= max(rate, 1) }
  claim if not outlook.is_hunted { result <= max(rate, outlook.temper.ceiling) }

  // It moves by a drop at a time, and always offers something.
  claim max(rate - 1, 1) <= result <= rate + 1

  if rate == 0 { return 1 }
  if outlook.is_hunted {
    return if outlook.is_short() { min(rate + 1, top_rate) } else { rate }
  }

  needs_guards = outlook.is_short()
  if needs_guards and outlook.tempted > 0 {
    return if rate < outlook.temper.ceiling { rate + 1 } else { rate }
  }

  if needs_guards and rate <= top_advertised_rate {
    is_due = outlook.beats_held >= beats_before_advertising
    return if is_due { min(rate + 1, top_advertised_rate) } else { rate }
  }

  // A bid that was made in a panic is taken back sooner.
  wait = if rate > top_advertised_rate { beats_before_calming } else { beats_before_a_cut }
  if outlook.beats_held >= wait { max(rate - 1, 1) } else { rate }
}
