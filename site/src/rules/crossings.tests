import random
import vectors { vec3 }
import ./samples { rolled, through }
import ./space { Point }

fn code(places: [Vector]) -> List<Int> {
  record(through(places))
    .map(it => if it.pass.is_over { it.pass.crossing } else { -it.pass.crossing })
}

fn determinant_of(places: [Vector]) -> Text {
  "{diagram.determinant(record(through(places)).map(it => it.pass))}"
}

fn curl(height: F64) -> List<Vector> {
  [vec3(-10, 0, 0), vec3(30, 0, 0), vec3(0, 10, height), vec3(0, -10, height)]
}

test "the strand that's nearer the viewer is the one that's over" {
  expect code(curl(5)) == [-1, 1]
  expect code(curl(-5)) == [1, -1]
  expect record(through(curl(5))).map(it => it.along) == [0.25, 2.5]
  expect record(through(curl(5))).map(it => it.place) == [vec3(0.0, 0, 0), vec3(0.0, 0, 5)]
}

test "a crossing that falls exactly on a bead is recorded once" {
  var places = curl(5)
  places.insert(3, vec3(0, 0, 5))
  places.insert(1, vec3(0, 0, 0))
  expect code(places) == [-1, 1]
}

fn hands_of(places: [Vector]) -> List<Hand> { hands(through(places), record(through(places))) }

// The first link runs right, so its right is down the canvas. The last runs up the canvas.
test "a crossing is + if the lower strand passes from the upper's right to its left" {
  expect hands_of(curl(-5)) == [:plus] and hands_of(curl(5)) == [:minus]
  expect hands_of(curl(-5).reversed()) == [:plus]
}

test "a crossing that falls exactly on a bead keeps its hand" {
  (height, hand) = each((-5.0, Hand.plus), (5.0, Hand.minus))
  var places = curl(height)
  places.insert(3, vec3(0, 0, height))
  places.insert(1, vec3(0, 0, 0))
  expect hands_of(places) == [hand]
}

// A tangle on so coarse a lattice is full of ties, when it's seen along an axis.
fn lattice_tangle(seed: Int, size: Int) -> List<Vector> {
  var rng = random.new(seed), places: List<Vector> = [vec3(-900, 0, 0), vec3(-100, 0, 0)]
  for _ in 0..size {
    places.push(vec3(F64(rng.below(4)), F64(rng.below(4)), F64(rng.below(4))) * 100.0)
    if Cord.through(with_tail(places).map(Point.near)) is none { _ = places.pop() }
  }

  with_tail(places)
}

fn with_tail(places: [Vector]) -> List<Vector> { places + [vec3(900.0, 100, 200)] }

test "a tangle that's full of ties has one determinant from every side, and from either end" {
  var seen = Set<Text>()
  for seed in 0..150 {
    places = lattice_tangle(seed, 32)
    expected = determinant_of(rolled(through(places), 0.737).places())
    expect determinant_of(places) == expected
    expect determinant_of(places.map(it => vec3(it.x, it.z, it.y))) == expected
    expect determinant_of(places.reversed()) == expected
    seen.add(expected)
  }

  expect seen.size >= 8
}

// Solves for where each two links cross, in floats, and so it's only right if there are no ties.
// Each pass comes with its place along the cord.
fn plain_code(places: [Vector]) -> List<(Int, F64)> {
  var found = List<(F64, Int, Bool)>()
  for later in 0..places.size - 1 {
    for earlier in 0..later - 1 {
      (u, v) = (places[earlier + 1] - places[earlier], places[later + 1] - places[later])
      offset = places[later] - places[earlier]
      (s, t) = (offset.cross(v).z / u.cross(v).z, offset.cross(u).z / u.cross(v).z)
      if not (0.0 < s < 1.0 and 0.0 < t < 1.0) { continue }
      (pair, is_over) = (found.size, u.z * s > offset.z + v.z * t)
      found.extend([(F64(earlier) + s, pair, is_over), (F64(later) + t, pair, not is_over)])
    }
  }

  found.sort_with((a, b) => a.0 < b.0)
  var numbers = Map<Int, Int>(), passes = List<(Int, F64)>()
  for (along, pair, is_over) in found {
    number = numbers.get(pair) else (numbers.size + 1)
    numbers[pair] = number
    passes.push((if is_over { number } else { -number }, along))
  }

  passes
}

test "a scribble across the whole grid has the list that plain geometry gives" (seed: Int) {
  var rng = random.new(seed), places = List<Vector>()
  for _ in 0..14 {
    places.push((vec3(rng.float(), rng.float(), rng.float()) - 0.5) * 8192.0)
    if places.size > 1 and Cord.through(places.map(Point.near)) is none { _ = places.pop() }
  }

  scribble = through(places)
  expected = plain_code(scribble.places())
  expect code(places) == expected.map(it => it.0)
  for i, sighting in record(scribble) { expect (sighting.along - expected[i].1).abs() < 1e-9 }
}
