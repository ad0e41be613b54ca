// The words and limits that all of the rules share. Syrup is counted in whole drops.

pub const leaf_count = 13
pub const ant_count = 44
pub const top_rate = 6
pub const crop_size = 18
pub const ticks_per_beat = 60

// A leaf feeds one caterpillar at a time, so a leaf's number also stands for its caterpillar.
pub type LeafId = Int where 0 <= it < leaf_count
pub type AntId = Int where 0 <= it < ant_count

// The drops that one ant gets on each payday.
pub type Rate = Int where 0 <= it <= top_rate

// The drops that an ant is carrying.
pub type Crop = Int where 0 <= it <= crop_size

// Somewhere that an ant can get syrup. A puddle is known by the joint of the vine that it's on.
pub type Stop = leaf(LeafId) | puddle(Int)
