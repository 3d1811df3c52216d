// Everything that moves, and the things that a person can do to it.
import ./cable { Cable, step_seconds }
import ./haul { Haul }
import ./pocket { Pocket }

const shake_seconds = 6.0

// After this long with nothing to move it, the cable is left alone, to spare the battery.
const settling_seconds = 2.5

pub type Phase = pocketed | shaking | drawing | taut

pub type Scene {
  pub readonly cable: Cable,
  pub readonly pocket: Pocket,
  haul: Haul? = none,
  shake_left: F64 = 0.0,
  seconds_idle: F64 = settling_seconds,
  seconds_owed: F64 = 0.0,
}

pub fn Scene.new(seed: Int) -> Scene {
  Scene { cable: Cable(pocket.fresh_coil()), pocket: Pocket(seed) }
}

pub fn Scene.phase(self) -> Phase {
  if @haul is some(haul) {
    return if haul.is_taut() { :taut } else { :drawing }
  }

  if @shake_left > 0.0 { :shaking } else { :pocketed }
}

// The pocket fades away as the cable is drawn out of it.
pub fn Scene.pocket_opacity(self) -> F64 { max(1.0 - (@haul?.seconds else 0.0) / 0.8, 0.0) }

pub fn Scene.is_still(self) -> Bool { @seconds_idle >= settling_seconds and not @is_busy() }

fn Scene.is_busy(self) -> Bool { @shake_left > 0.0 or @phase() == :drawing }

pub fn Scene.draw_apart(edit self) {
  @shake_left = 0.0
  if @haul is none { @haul = Haul(@cable) }
}

pub fn Scene.shake(edit self) { @shake_left = shake_seconds }
pub fn Scene.stop_shaking(edit self) { @shake_left = 0.0 }

pub fn Scene.advance(edit self, seconds: F64) {
  @seconds_idle = if @is_busy() { 0.0 } else { @seconds_idle + seconds }
  if @is_still() { return }

  @seconds_owed += seconds
  while @seconds_owed >= step_seconds {
    @seconds_owed -= step_seconds
    @step()
  }
}

fn Scene.step(edit self) {
  @shake_left = max(@shake_left - step_seconds, 0.0)
  if edit @haul is some(haul) {
    haul.step(edit @cable)
  } else {
    @pocket.step(edit @cable, pocket.shaken_to(@shake_left))
  }
}
