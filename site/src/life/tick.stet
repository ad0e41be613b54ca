// The world moves in equal steps, called ticks. Bargaining goes by beats, which are a second long.
import ../rules/terms

pub const per_second = terms.ticks_per_beat
pub const seconds: F32 = 1.0 / F32(per_second)

pub data Tick { count: Int = 0 }

pub fn Tick.time(self) -> F64 { F64(@count) / F64(per_second) }

// This is true once in each period. Each creature has its own turn, so they don't act in unison.
pub fn Tick.is_turn(self, creature: Int, period: Int = per_second) -> Bool {
  (@count + creature * 37) % period == 0
}
