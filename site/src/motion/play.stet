// The ways to tease a knot once it's taut, none of which can change what knot it is.
import math { pi }
import vectors { vec3 }
import ../rules/space { Vector }
import ./cable { Cable, step_seconds }
import ./haul { Haul }

const wiggle_seconds = 3.0
const yank_seconds = 1.2

pub type Play {
  wiggle_left: F64 = 0.0,
  yank_left: F64 = 0.0,
  roll: F64 = 0.0,
  turn_left: F64 = 0.0,
}

pub fn Play.new() -> Play { Play {} }
pub fn Play.is_busy(self) -> Bool { @wiggle_left + @yank_left + @turn_left.abs() > 0.0 }
pub fn Play.yank(edit self) { (@wiggle_left, @yank_left) = (0.0, yank_seconds) }
pub fn Play.turn(edit self, angle: F64) { @turn_left = (@turn_left + angle).clamp(-pi, pi) }

pub fn Play.wiggle(edit self) {
  (@wiggle_left, @yank_left) = (wiggle_seconds, 0.0)
  @turn(pi)
}

pub fn Play.step(edit self, edit cable: Cable, edit haul: Haul) {
  @wiggle_left = max(@wiggle_left - step_seconds, 0.0)
  @yank_left = max(@yank_left - step_seconds, 0.0)
  if @wiggle_left > 0.0 { ripple(edit cable, haul.seconds) }

  // A knot that's turned any faster gets left behind.
  turn = @turn_left.clamp(-2.0 * step_seconds, 2.0 * step_seconds)
  @turn_left -= turn
  @roll += turn

  strength = if @yank_left > 0.0 { 7.0 } else if @wiggle_left > 0.0 { 0.7 } else { 1.0 }
  haul.step(edit cable, strength: strength, roll: @roll)
}

fn ripple(edit cable: Cable, time: F64) {
  for i in 0..=cable.last() {
    wave = vec3(0, (F64(i) * 0.45 + time * 11.0).sin(), (F64(i) * 0.3 - time * 8.0).sin())
    cable.velocities[i] += wave * (2500.0 * step_seconds)
  }
}

// Pulls one bead toward the pointer.
pub fn tug(edit cable: Cable, bead: Int, goal: Vector) {
  stretch = space.limited(space.flat(goal - cable.place(bead)), 40.0)
  cable.velocities[bead] += (stretch * 2500.0 - cable.velocities[bead] * 150.0) * step_seconds
}
