// The cord's shape. Other modules can't write its beads, so whatever the physics asks for, a cord
// only ever changes shape by `move_to`, which never lets it pass through itself.
import ./clearance
import ./space { Point, Vector }

const max_tries = 12

pub type Cord { pub readonly beads: List<Point>, pub readonly is_held: Bool = false }
  // A cord never touches itself.
  claim @beads.size >= 2 and clearance.is_clear(@beads, @beads)
  // While its ends are held, no loop can slip off one of them.
  claim if @is_held { has_clear_ends(@beads) }
  claim every method { is_move(old self, self) }

// This is all that can happen to a cord. It doesn't touch itself on the way, and ends that are held
// aren't let go or swapped.
pub spec fn is_move(from: Cord, to: Cord) -> Bool {
  clearance.is_clear(from.beads, to.beads)
    and if from.is_held {
      to.is_held and runs_rightward(to.beads) == runs_rightward(from.beads)
    }
}

// Returns none if the beads don't make a cord that's clear of itself.
pub fn Cord.through(beads: [Point]) -> Cord? {
  claim if result is some(cord) { cord.beads == beads }

  if beads.size < 2 or not clearance.clashes(beads, beads).is_empty() { return none }
  Cord { beads }
}

pub fn Cord.places(self) -> List<Vector> { @beads.map(bead => bead.place()) }

// Until its ends are the leftmost and rightmost beads, there's no one way to join them round the
// outside, and so the cord isn't any one knot.
pub fn has_clear_ends(beads: [Point]) -> Bool {
  require beads.size >= 2
  spec a = beads[0].x
  spec b = beads[beads.size - 1].x
  claim result == every i in 1..beads.size - 1 { a < beads[i].x < b or b < beads[i].x < a }

  (first, last) = (beads[0].x, beads[beads.size - 1].x)
  beads[1..beads.size - 1].all(bead => min(first, last) < bead.x < max(first, last))
}

fn runs_rightward(beads: [Point]) -> Bool {
  require beads.size >= 2

  beads[0].x < beads[beads.size - 1].x
}

// Takes hold of both ends, if they're clear.
pub fn Cord.hold(edit self) {
  claim @beads == old @beads and @is_held == has_clear_ends(@beads)

  @is_held = has_clear_ends(@beads)
}

// Moves the whole cord, and keeps its shape exactly.
pub fn Cord.shift(edit self, step: Point) {
  claim @beads == (old @beads).map(bead => bead.plus(step)) and @is_held == old @is_held

  next = @beads.map(bead => bead.plus(step))
  proof clearance.shifts(@beads, next, step)
  proof clearance.ends_clear(@beads, next)
  @beads = next
}

// Moves each bead to where it's wanted, but holds back any links that might touch on the way.
pub fn Cord.move_to(edit self, wanted: [Point]) {
  require wanted.size == @beads.size
  spec may_move = not old @is_held
    or (has_clear_ends(wanted) and runs_rightward(wanted) == runs_rightward(old @beads))
  claim clearance.is_clear(old @beads, @beads)
  claim every i, bead in @beads { bead == wanted[i] or bead == (old @beads)[i] }

  // Nothing is held back unless the search for clashes finds one, or a held end would be passed.
  claim if may_move and clearance.clashes(old @beads, wanted).is_empty() { @beads == wanted }
  claim @is_held == old @is_held
  claim if @is_held { runs_rightward(@beads) == runs_rightward(old @beads) }

  var next: List<Point> = copy wanted
  for tries in 0..max_tries {
    invariant if tries == 0 {
      next == wanted
    } else {
      not clearance.clashes(@beads, wanted).is_empty()
    }

    clashes = clearance.clashes(@beads, next)
    if clashes.is_empty() {
      keeps_ends = has_clear_ends(next) and runs_rightward(next) == runs_rightward(@beads)
      if @is_held and not keeps_ends { return }
      proof clearance.ends_clear(@beads, next)
      @beads = next
      return
    }

    for (a, b) in clashes {
      for bead in [a, a + 1, b, b + 1] { next[bead] = @beads[bead] }
    }
  }
}
