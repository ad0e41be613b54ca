// The sentences that the page says about the world.
import ../life/caterpillars { Caterpillar }
import ../life/events { Event }

// There are more names than leaves, and the two counts have no common factor, so each leaf gets
// through all of them.
const names: List<Text> = [
  "Clover", "Vetch", "Sorrel", "Thyme", "Tansy", "Yarrow", "Burnet", "Lupin", "Medick", "Teasel",
  "Campion", "Mallow", "Betony", "Fennel", "Borage", "Dock", "Madder", "Comfrey", "Bryony", "Sedge",
  "Chervil", "Lovage", "Rue", "Woad", "Orris", "Privet", "Sloe", "Basil", "Cress",
]

pub fn name_of(caterpillar: Caterpillar) -> Text { names[caterpillar.number % names.size] }

// No two caterpillars on the vine have the same name.
pub proof fn names_tell_them_apart(one: Caterpillar, other: Caterpillar) {
  claim if one.leaf != other.leaf { name_of(one) != name_of(other) }
}

pub fn headline(event: Event) -> Text {
  name = name_of(event.who)
  match event.outcome {
    :opened(wings) => "{name} opened into {wings} butterflies."
    :defended(guards) => "{name}'s {guards.with_noun("guard", "guards")} drove off a wasp."
    :taken(0) => "A wasp took {name}, who had no steady guard."
    :taken(guards) => "A wasp got past {guards.with_noun("guard", "guards")} and took {name}."
  }
}
