// The physics of a springy cable. Each step only proposes where the beads should go, and the cord
// decides, so nothing here has to be trusted to keep the cable from passing through itself.
import vectors { vec3 }
import ../rules/cord { Cord, is_move }
import ../rules/space { Point, Vector }
import ./contacts

pub const link_length = 16.0
pub const step_seconds = 1.0 / 480.0

const longest_move = 4.0
const solver_rounds = 3

pub type Cable {
  pub readonly cord: Cord,
  pub velocities: List<Vector>,
  // Every shape that the cord has had. Only the proofs keep this, so it costs nothing.
  history: ProofOnly<List<Cord>>,
}
  // The cord has come from its first shape by one clear move after another.
  claim @history.size >= 1 and @history[@history.size - 1] == @cord
  claim every i in 1..@history.size { is_move(@history[i - 1], @history[i]) }

// This is the same cable at a later time, and not another that has been put in its place.
pub spec fn Cable.follows(self, earlier: Cable) -> Bool {
  @history.size >= earlier.history.size
    and (every i in 0..earlier.history.size { @history[i] == earlier.history[i] })
    and (@cord.is_held or not earlier.cord.is_held)
}

// It has made just one move since, which didn't take hold of its ends.
pub spec fn Cable.is_one_move_from(self, earlier: Cable) -> Bool {
  @follows(earlier) and is_move(earlier.cord, @cord) and @cord.is_held == earlier.cord.is_held
}

pub fn Cable.new(cord: Cord) -> Cable {
  Cable {
    cord,
    velocities: List.filled(cord.beads.size, vec3(0.0, 0, 0)),
    history: proof_only([cord]),
  }
}

// Every change to the cord goes through here, so that its history misses none.
fn Cable.move(edit self, change: fn(edit Cord)) {
  change(edit @cord)
  @history = proof_only(@history + [@cord])
}

pub fn Cable.stop(edit self) { @velocities.fill(vec3(0, 0, 0)) }

// Takes hold of both ends, if they're clear.
pub fn Cable.hold(edit self) {
  claim @follows(old self)

  @move((edit cord) => cord.hold())
}

// Makes a move that's already known to be clear, and leaves the cable at rest.
pub fn Cable.rest_at(edit self, shape: Cord) {
  proved require is_move(@cord, shape)
  claim @follows(old self) and @cord == shape

  @move((edit cord) => cord = shape)
  @stop()
}

pub fn Cable.shift(edit self, step: Point) {
  claim @is_one_move_from(old self)

  @move((edit cord) => cord.shift(step))
}

pub fn Cable.last(self) -> Int { @cord.beads.size - 1 }
pub fn Cable.place(self, bead: Int) -> Vector { @cord.beads[bead].place() }

// `stiffness` is the share of each bend that's straightened in one step, and `confine` moves beads
// that have strayed.
pub fn Cable.step(edit self, stiffness: F64, confine: fn(edit List<Vector>)) {
  claim @is_one_move_from(old self)

  before = @cord.places()
  var places = List.filled_by(before.size, i => before[i] + @velocities[i] * step_seconds)
  straighten(edit places, stiffness)
  near = contacts.among(before, link_length)
  for _ in 0..solver_rounds {
    keep_lengths(edit places)
    for contact in near { contact.push_apart(edit places) }
    if @cord.is_held { contacts.push_on_hands(before, edit places) }
  }

  for i in 0..places.size {
    places[i] = before[i] + space.limited(places[i] - before[i], longest_move)
  }

  confine(edit places)
  contacts.protect_cores(near, edit places)
  if @cord.is_held { contacts.push_on_hands(before, edit places) }
  wanted = places.map(Point.near)
  @move((edit cord) => cord.move_to(wanted))
  for i, bead in @cord.beads {
    moved = if bead == wanted[i] { places[i] - before[i] } else { vec3(0.0, 0, 0) }
    @velocities[i] = moved / step_seconds
  }
}

fn straighten(edit places: List<Vector>, stiffness: F64) {
  bends = List.filled_by(places.size - 2, i => (places[i] + places[i + 2]) / 2.0 - places[i + 1])
  for i, bend in bends {
    places[i] -= bend * (stiffness / 2.0)
    places[i + 1] += bend * stiffness
    places[i + 2] -= bend * (stiffness / 2.0)
  }
}

// The even links go first and then the odd ones, so that neither end is favored.
fn keep_lengths(edit places: List<Vector>) {
  for first in 0..2 {
    for i in first..places.size - 1 by 2 {
      link = places[i + 1] - places[i]
      excess = link * (0.5 - 0.5 * link_length / max(link.length(), 0.001))
      places[i] += excess
      places[i + 1] -= excess
    }
  }
}

// Lays a cord along a finely sampled path, which mustn't touch itself.
pub fn cord_along(path: [Vector]) -> Cord {
  var places: List<Vector> = [path[0]], last = path[0]
  for goal in path {
    while (goal - last).length() >= link_length {
      last += space.limited(goal - last, link_length)
      places.push(last)
    }
  }

  Cord.through(places.map(Point.near)) else panic("the path touches itself")
}

// Centers a cord that has been drawn apart, and lengthens its tails if it's short.
pub fn with_long_tails(cord: Cord) -> Cord? {
  places = cord.places()
  (first, last) = (places[0], places[places.size - 1])
  link = vec3(link_length.copysign(last.x - first.x), 0, 0)
  extra = max((150 - places.size) / 2, 0)
  whole = List.filled_by(extra, i => first - link * F64(extra - i))
    + places
    + List.filled_by(extra, i => last + link * F64(i + 1))
  Cord.through(whole.map(place => Point.near(place - first.mix(last, 0.5))))
}
