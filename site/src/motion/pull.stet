// One pull of the ends apart, which either comes taut or gives up.
import ./cable { Cable }
import ./haul { Haul }
import ./play { Play }

// A pull that isn't taut after this many seconds gives up.
pub const full_patience = 20.0

pub type Pull {
  pub readonly haul: Haul,
  // The cable as it lay before its ends were held, which is given back if the pull gives up.
  pub readonly loose: Cable,
  patience: F64 = full_patience,
}
  claim not @loose.cord.is_held and @patience <= full_patience

pub fn Pull.new(loose: Cable, patience: F64) -> Pull {
  proved require not loose.cord.is_held and patience <= full_patience

  Pull { haul: Haul(loose), loose, patience }
}

// Takes hold of a cable whose ends are already apart. Returns none if they can't be held.
pub fn Pull.finished(edit cable: Cable) -> Pull? {
  proved require not cable.cord.is_held

  loose = copy cable
  cable.hold()
  if cable.cord.is_held { Pull { haul: Haul.finished(cable), loose } } else { none }
}

pub fn Pull.step(edit self, edit cable: Cable, edit play: Play) {
  play.step(edit cable, edit @haul)
}

pub fn Pull.is_taut(self) -> Bool { @haul.is_taut() }
pub fn Pull.has_given_up(self) -> Bool { not (@is_taut() or @haul.seconds < @patience) }
