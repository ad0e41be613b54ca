// How an ant gets about, along the stems and over the leaves.
import math { pi }
import shading { Vec2, direction, vec2 }
import ./tick
import ./vine

// A stride starts over here, or it would get too coarse for an F32. Her legs and feelers have both
// made a whole number of swings by then.
const stride_cycle: F32 = 10 * pi

// `joint` is the one that she's making for, or that she left the stem at. `stride` grows with the
// distance that she has covered, and swings her legs.
pub data Walker { at: Vec2, joint: Int, facing: Vec2 = vec2(0, -1), stride: F32 = 0 }

pub fn Walker.new(joint: Int) -> Walker { Walker { at: vine.joints[joint].at, joint } }

// Takes one step in a straight line, and returns true if she's there.
pub fn Walker.walk_to(edit self, goal: Vec2, speed: F32) -> Bool {
  gap = goal - @at
  if gap.length() < 0.4 { return true }
  @at += gap.normalize_or_zero() * (speed * tick.seconds)
  @stride = (@stride + speed * tick.seconds) % stride_cycle
  @turn_to(gap)
  false
}

pub fn Walker.turn_to(edit self, toward: Vec2) {
  turn = @facing.cross(toward).atan2(@facing.dot(toward))
  @facing = @facing.rotate(direction(turn * 0.16)).normalize_or_zero()
}

// Takes one step along the vine, and returns true if she's there. Ants keep to the right, so that
// two can pass on a stem.
pub fn Walker.follow_vine(edit self, goal: Int, speed: F32) -> Bool {
  joint = vine.joints[@joint]
  if (joint.at - @at).length() < joint.girth() * 0.5 + 0.6 {
    if @joint == goal { return true }
    @joint = vine.next_joint(@joint, goal)
  }

  ahead = vine.joints[@joint]
  _ = @walk_to(ahead.at + @facing.perpendicular() * (ahead.girth() * 0.5), speed)
  false
}
