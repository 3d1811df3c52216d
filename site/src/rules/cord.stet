// The cord's shape. Other modules can't write its beads, so whatever the physics asks for, a cord
// only ever changes by `move_to`, which never lets it pass through itself.
import ./clearance
import ./space { Point }

const max_tries = 12

pub type Cord { pub readonly beads: List<Point> }
  // A cord never touches itself.
  claim @beads.size >= 2 and clearance.is_clear(@beads, @beads)

// Returns none if the beads don't make a cord that's clear of itself.
pub fn Cord.through(beads: [Point]) -> Cord? {
  claim if result is some(cord) { cord.beads == beads }

  if beads.size < 2 or not clearance.clashes(beads, beads).is_empty() { return none }
  Cord { beads }
}

// Moves each bead to where it's wanted, but holds back any links that might touch on the way.
pub fn Cord.move_to(edit self, wanted: [Point]) {
  require wanted.size == @beads.size
  claim clearance.is_clear(old @beads, @beads)
  claim every i, bead in @beads { bead == wanted[i] or bead == (old @beads)[i] }

  var next: List<Point> = copy wanted
  for _ in 0..max_tries {
    clashes = clearance.clashes(@beads, next)
    if clashes.is_empty() {
      proof clearance.ends_clear(@beads, next)
      @beads = next
      return
    }

    for (a, b) in clashes {
      for bead in [a, a + 1, b, b + 1] { next[bead] = @beads[bead] }
    }
  }
}
