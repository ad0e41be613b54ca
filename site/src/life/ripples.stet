// Rings that spread from something that has just happened, so that the viewer sees what the ants
// hear and smell.
import shading { Vec2 }
import ./gossip
import ./tick

pub table Cause | reach: F32           | seconds: F32 {
  alarm         | gossip.alarm_earshot | 1.5
  scent         | gossip.scent_reach   | 2.6
  clash         | 10                   | 0.6
  snatch        | 13                   | 0.9
  opening       | 24                   | 1.8
}

// `progress` runs from 0 to 1.
pub data Ripple { at: Vec2, cause: Cause, progress: F32 = 0 }

pub fn step(edit ripples: List<Ripple>) {
  for edit ripple in ripples { ripple.progress += tick.seconds / ripple.cause.seconds }

  ripples.retain(ripple => ripple.progress < 1)
}
