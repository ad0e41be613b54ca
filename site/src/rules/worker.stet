// One ant's side of the bargain: what she carries, whom she guards, and when she leaves.
import ./memory { Memory }
import ./terms { Crop, LeafId, Rate, crop_size }

// A guard who is tempted away takes this many beats to go, which is time for a better offer.
pub const patience = 5

// `post` has room for one caterpillar, so she can't guard two. `doubt` counts the beats for which
// she has been walking away from it.
pub data Worker { crop: Crop = 0, post: LeafId? = none, doubt: Size = 0, memory: Memory = Memory() }

pub fn Worker.is_full(self) -> Bool { @crop == crop_size }

pub fn Worker.is_wavering(self) -> Bool { @doubt > 0 }

// She won't work for nothing, but a tie isn't worth the walk.
fn Worker.is_content_with(self, leaf: LeafId, rate: Rate) -> Bool {
  rate > 0 and not @memory.knows_better(:leaf(leaf), rate)
}

pub fn Worker.consider_offer(edit self, leaf: LeafId, rate: Rate) {
  if @post is none and not @is_full() and @is_content_with(leaf, rate) {
    (@post, @doubt) = (leaf, 0)
  }
}

// `rate` is what her caterpillar pays now.
pub fn Worker.consider_leaving(edit self, rate: Rate) {
  leaf = @post else return
  @doubt = if @is_content_with(leaf, rate) { 0 } else { @doubt + 1 }
  if @is_full() or @doubt > patience { (@post, @doubt) = (none, 0) }
}

// Returns how many of the drops she had room for.
pub fn Worker.swallow(edit self, drops: Size) -> Size {
  swallowed = min(drops, crop_size - @crop)
  @crop += swallowed
  swallowed
}
