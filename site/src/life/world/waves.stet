// The viewer's wave to an ant, and all that it may change in the world.
part of world

// Returns none if there's no feeding ward to wave her over to.
pub fn World.wave(edit self, ant: AntId) -> Answer? {
  spec was = old self
  claim (result is not none)
    == (was.adoption.charge is :raising(ward) and was.caterpillars[ward.leaf].stage == :feeding)
  claim identical(self, World { ..was, market: @market, ants: @ants })
  claim if result is none | some(:refused(_)) { identical(self, was) }

  // It moves no syrup, and gives or takes no post.
  claim waving.changes_only_notes(was.market, @market)

  // It tells nobody else, and tells her nothing but the rate that the ward really offers.
  claim every other: AntId {
    other == ant
      or (identical(@ants[other], was.ants[other])
        and identical(@market.workers[other], was.market.workers[other]))
  }

  claim if was.adoption.charge is :raising(ward) {
    leaf = was.caterpillars[ward.leaf].leaf
    every note in @market.workers[ant].memory.notes {
      was.market.workers[ant].memory.notes.has(note)
        or note == Note { stop: :leaf(leaf), rate: was.market.purses[leaf].rate }
    }
  }

  ward = try @feeding_ward()
  waving.wave(edit @ants[ant], edit @market, ward)
}
