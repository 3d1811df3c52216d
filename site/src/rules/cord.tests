import random
import vectors { vec3 }

fn at(x: F64, y: F64, z: F64) -> Point { Point.near(vec3(x, y, z)) }

// The last link lies across the first, at this height above it.
fn crossed(height: F64) -> List<Point> {
  [at(-10, 0, 0), at(10, 0, 0), at(20, 20, 0), at(0, 10, height), at(0, -10, height)]
}

fn cord_of(beads: [Point]) -> Cord { Cord.through(beads) else panic("the cord touches itself") }

test "a cord can't be made that touches itself, or has no link" {
  expect Cord.through(crossed(0)) is none
  expect Cord.through([at(0, 0, 0)]) is none
}

test "a move that touches nothing is made in full" {
  var cord = cord_of(crossed(9))
  cord.move_to(crossed(2))
  expect cord.beads == crossed(2)
}

test "a link can't land on another or jump through it, however far it's sent" {
  var cord = cord_of(crossed(9))
  cord.move_to(crossed(each(0.0, -0.001, -9.0, -4000.0)))
  expect cord.beads == crossed(9)
}

test "the rest of the cord moves while two links are held back" {
  var cord = cord_of(crossed(9)), wanted = crossed(-9), expected = crossed(9)
  wanted[2] = at(25, 25, 0)
  expected[2] = at(25, 25, 0)
  cord.move_to(wanted)
  expect cord.beads == expected
}

test "slanting links can slide past each other, though the boxes round them overlap" {
  start: List<Point> = [at(-10, 0, -10), at(10, 0, 10), at(20, 20, 0), at(0, 10, 4), at(0, -10, 4)]
  wanted = start[..3] + [at(3, 10, 7), at(3, -10, 7)]
  var cord = cord_of(start)
  cord.move_to(wanted)
  expect cord.beads == wanted
}

fn bow(middle_x: F64) -> List<Point> { [at(-10, 0, 0), at(middle_x, 9, 0), at(10, 0, 0)] }

test "the ends can only be held once they're outermost" {
  (middle_x, is_clear) = each((9.0, true), (10.0, false), (-11.0, false))
  var cord = cord_of(bow(middle_x))
  cord.hold()
  expect cord.is_held == is_clear
}

test "nothing gets past an end that's held" {
  var cord = cord_of(bow(0))
  cord.hold()
  cord.move_to(each(bow(10), bow(-50), bow(0).reversed()))
  expect cord.beads == bow(0)
  cord.move_to(bow(9))
  expect cord.beads == bow(9)
}

// The second link turns back toward the first, and ends this far to one side of it.
fn hairpin(side: F64) -> List<Point> { [at(0, 0, 0), at(10, 0, 0), at(5, side, 0)] }

test "a cord can't be made that doubles back along itself, or has a link of no length" {
  expect Cord.through(hairpin(0)) is none
  expect Cord.through([at(0, 0, 0), at(10, 0, 0), at(each(0.0, -5.0, 10.0), 0, 0)]) is none
  expect Cord.through([at(0, 0, 0), at(0, 0, 0), at(10, 0, 0)]) is none
}

test "a link can't fold onto its neighbor, or sweep through it" {
  var cord = cord_of(hairpin(3))
  cord.move_to(hairpin(each(0.0, -3.0, -4000.0)))
  expect cord.beads == hairpin(3)
}

test "a link can swing round its neighbor to the other side" {
  var cord = cord_of(hairpin(3))
  for (y, z) in [(2.0, 2.0), (0.0, 3.0), (-2.0, 2.0), (-3.0, 0.0)] {
    cord.move_to([at(0, 0, 0), at(10, 0, 0), at(5, y, z)])
  }

  expect cord.beads == hairpin(-3)
}

fn any_step(edit rng: random.Rng, length: F64) -> Vector {
  vec3(rng.normal(), rng.normal(), rng.normal()).normalize_or_zero() * length
}

// A crumpled cord whose links are at least six units apart, though their boxes often overlap.
fn crumpled(edit rng: random.Rng) -> List<Vector> {
  var places: List<Vector> = [vec3(-60, 0, 0), vec3(-44, 0, 0), vec3(-28, 0, 0)]
  for _ in 0..200 {
    next = places[places.size - 1] + any_step(edit rng, 16.0)
    if next.length() < 30.0 and places.all(it => (it - next).length() > 13.0) { places.push(next) }
  }

  places
}

// Each bead goes a quarter of that gap, so the gap after the move shows a way between them before
// it.
test "a crumpled cord with room to move is never held back" (seed: Int) {
  var rng = random.new(seed)
  places = crumpled(edit rng)
  var cord = cord_of(places.map(Point.near)), wanted = List<Point>()
  for place in places { wanted.push(Point.near(place + any_step(edit rng, 1.5))) }
  cord.move_to(wanted)
  expect cord.beads == wanted
}
