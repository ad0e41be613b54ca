import ../life/caterpillars { Caterpillar }

fn told(outcome: events.Outcome) -> Text {
  of(Event { who: Caterpillar { leaf: 1, number: 40, temper: :wary }, outcome })
}

expect told(:opened(61)) == "Vetch opened into 61 butterflies."
expect told(:defended(3)) == "Vetch's 3 guards drove off a wasp."
expect told(:taken(0)) == "A wasp took Vetch, who had no steady guard."
expect told(:taken(1)) == "A wasp got past 1 guard and took Vetch."
