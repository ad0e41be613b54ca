// The sentences and figures on the ward's panel and its report.
import ../life/adoption { Best, Report }
import ../life/butterflies { drops_per_butterfly }
import ../life/caterpillars { Caterpillar, least_reserve, ticks_until_its_wasp }
import ../life/tick
import ../rules/market { Market }
import ./names { name_of }
import ./profiles { Fact }

pub fn status(ward: Caterpillar, market: Market) -> Text {
  if ward.stage == :egg {
    return "An egg. Its wasp sets out {seconds_to_wasp(ward)} s after it hatches."
  }

  if ward.stage == :chrysalis { return "Safe in a chrysalis, which takes no orders." }
  if ward.wardship.own_wasp == :waiting { return "Its wasp is waiting for another to go." }
  if ward.ticks_fed < ticks_until_its_wasp {
    return "Its wasp sets out in {seconds_to_wasp(ward).with_noun("second", "seconds")}."
  }

  if ward.is_hunted() { return "A wasp is near!" }
  if ward.is_overdue(market) { return "Overdue. A chrysalis takes {least_reserve} drops." }
  if ward.wardship.own_wasp == :sent {
    "Its wasp has set out."
  } else {
    "It's past the age for a wasp of its own."
  }
}

fn seconds_to_wasp(ward: Caterpillar) -> Int {
  (ticks_until_its_wasp - ward.ticks_fed).ceil_div(tick.per_second)
}

// Guards who are walking away or on notice are counted apart, as they are against its orders.
pub fn figures(ward: Caterpillar, market: Market) -> List<Fact> {
  (reserve, steady) = (market.purses[ward.leaf].reserve, market.guards_who_are(ward.leaf, :steady))
  going = market.guards(ward.leaf) - steady
  [
    Fact { label: "Reserve", value: "{reserve}" },
    Fact {
      label: "Guards",
      value: if going == 0 { "{steady}" } else { "{steady} + {going} going" },
    },
    Fact { label: "Fed", value: "{ward.ticks_fed / tick.per_second} s" },
    Fact { label: "Butterflies", value: "{reserve / drops_per_butterfly}" },
  ]
}

pub fn results(report: Report) -> List<Fact> {
  ending = report.ending
  [
    Fact {
      label: if ending.outcome is :opened(_) { "Drops kept" } else { "Drops lost" },
      value: "{ending.account.reserve}",
    },
    Fact { label: "Butterflies", value: "{ending.wings()}" },
    Fact {
      label: "Mean of wild lives",
      value: if report.wild_mean is some(mean) { "{mean}" } else { "none yet" },
    },
  ]
}

pub fn boast(best: Best) -> Text {
  "Your best is {name_of(best.who)}, with {best.wings} butterflies."
}
