// What the page calls each caterpillar and ant.
import ../life/caterpillars { Caterpillar }
import ../rules/terms { AntId, leaf_count }

// Each leaf has three names of its own, which its tenants take in turn.
const names: List<Text> = [
  "Clover", "Vetch", "Sorrel", "Thyme", "Tansy", "Yarrow", "Burnet", "Lupin", "Medick", "Teasel",
  "Campion", "Mallow", "Betony", "Fennel", "Borage", "Dock", "Madder", "Comfrey", "Bryony", "Sedge",
  "Chervil", "Lovage", "Rue", "Woad", "Orris", "Privet", "Sloe", "Basil", "Cress", "Aster",
  "Bramble", "Caraway", "Dill", "Hazel", "Juniper", "Myrtle", "Nettle", "Poppy", "Saffron",
]

pub fn name_of(caterpillar: Caterpillar) -> Text {
  generation = caterpillar.number / leaf_count
  names[generation % 3 * leaf_count + caterpillar.leaf]
}

pub fn full_name_of(caterpillar: Caterpillar) -> Text {
  "{name_of(caterpillar)} the {caterpillar.temper.label}"
}

// No two caterpillars on the vine have the same name.
pub proof fn names_tell_them_apart(one: Caterpillar, other: Caterpillar) {
  claim if one.leaf != other.leaf { name_of(one) != name_of(other) }
}

pub fn name_of_ant(ant: AntId) -> Text { "Ant {ant + 1}" }
