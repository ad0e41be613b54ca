// One ant's side of the bargain: what she carries, whom she guards, and when she leaves.
import ./memory { Memory }
import ./terms { Crop, LeafId, Rate, crop_size }

// A guard takes this many beats to go, which is time for a better offer, or to replace her.
pub const patience = 5

// `post` has room for one caterpillar, so she can't guard two. `doubt` counts the beats for which
// she has been walking away from it, and `notice` those for which she has stood there full.
pub data Worker {
  crop: Crop = 0,
  post: LeafId? = none,
  doubt: Size = 0,
  notice: Size = 0,
  memory: Memory = Memory(),
}

pub fn Worker.is_full(self) -> Bool { @crop == crop_size }

// Every guard has just one of these. No offer keeps a full one, whether she's `on_notice` at her
// station, or `departing` because she filled while she was walking away.
pub type Standing = steady | on_notice | tempted | departing

table standing_of(is_walking_away: Bool, is_full: Bool) -> Standing {
  false | false => :steady
  false | true  => :on_notice
  true  | false => :tempted
  true  | true  => :departing
}

pub fn Worker.is_walking_away(self) -> Bool { @doubt > 0 }

// A free ant has none.
pub fn Worker.standing(self) -> Standing? {
  if @post is none { none } else { standing_of(@is_walking_away(), @is_full()) }
}

// She won't work for nothing, but a tie isn't worth the walk.
fn Worker.is_content_with(self, leaf: LeafId, rate: Rate) -> Bool {
  rate > 0 and not @memory.knows_better(:leaf(leaf), rate)
}

pub fn Worker.consider_offer(edit self, leaf: LeafId, rate: Rate) {
  if @post is none and not @is_full() and @is_content_with(leaf, rate) {
    (@post, @doubt, @notice) = (leaf, 0, 0)
  }
}

// `rate` is what her caterpillar pays now.
pub fn Worker.consider_leaving(edit self, rate: Rate) {
  leaf = @post else return
  is_on_notice = @standing() == :on_notice
  if is_on_notice {
    @notice += 1
  } else {
    @doubt = if not @is_full() and @is_content_with(leaf, rate) { 0 } else { @doubt + 1 }
  }

  warning = if is_on_notice { @notice } else { @doubt }
  if warning > patience { (@post, @doubt, @notice) = (none, 0, 0) }
}

// Returns how many of the drops she had room for.
pub fn Worker.swallow(edit self, drops: Size) -> Size {
  swallowed = min(drops, crop_size - @crop)
  @crop += swallowed
  swallowed
}
