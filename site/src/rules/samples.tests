// Cords for tests, of shapes that the table hasn't got.
import math { tau }
import random
import vectors { vec3 }
import ./cord { Cord }
import ./space { Point, Vector }

pub fn through(places: [Vector]) -> Cord {
  Cord.through(places.map(Point.near)) else panic("the cord touches itself")
}

pub fn mirrored(cord: Cord) -> Cord { through(cord.places().map(it => vec3(it.x, it.y, -it.z))) }

// Turns a cord about the line of its tails.
pub fn rolled(cord: Cord, angle: F64) -> Cord {
  (sin, cos) = (angle.sin(), angle.cos())
  through(cord.places().map(it => vec3(it.x, it.y * cos - it.z * sin, it.y * sin + it.z * cos)))
}

// Winds `round` times round a ring and `winds` times through it, and is cut open at the top. It has
// (round - 1) * winds crossings, and they're all +.
pub fn torus_path(round: Int, winds: Int) -> List<Vector> {
  ring = List.filled_by(100 * round, i => {
    share = (F64(i) + 2.0) / F64(100 * round + 3)
    (angle, turn) = (share * F64(round) * tau, share * F64(winds) * tau)
    radius = 110.0 + 50.0 * turn.cos()
    vec3(radius * angle.sin(), -radius * angle.cos(), 30.0 * turn.sin())
  })

  [vec3(300.0, -200, 0), vec3(20.0, -200, 0)] + ring + [vec3(-20.0, -200, 0), vec3(-300.0, -200, 0)]
}

pub fn torus(round: Int, winds: Int) -> Cord { through(torus_path(round, winds)) }

// Goes straight from one random corner to another, between two tails.
pub fn scribble(seed: Int, corners: Int) -> Cord {
  var rng = random.new(seed), places: List<Vector> = [vec3(-900, 0, 0), vec3(-300, 0, 0)]
  tail = [vec3(300.0, 7, 3), vec3(900.0, 7, 3)]
  for _ in 0..corners {
    places.push((vec3(rng.float(), rng.float(), rng.float()) - 0.5) * 500.0)
    if Cord.through((places + tail).map(Point.near)) is none { _ = places.pop() }
  }

  through(places + tail)
}

// Adds plain curls beyond the last end of a cord that runs to the right, and centers it. Each adds
// one crossing, and leaves the knot as it was.
pub fn with_curls(cord: Cord, count: Int) -> Cord {
  var path = cord.places()
  for _ in 0..count {
    start = path[path.size - 1]
    path.extend(curl.map(it => start + it))
  }

  path.push(path[path.size - 1] + vec3(60.0, 0, 0))
  middle = path[0].mix(path[path.size - 1], 0.5)
  through(path.map(it => it - middle))
}

const curl: List<Vector> = [
  vec3(15, 0, -6), vec3(30, -6, -6), vec3(35, -20, -2), vec3(22, -29, 0), vec3(10, -20, 2),
  vec3(15, -7, 6), vec3(28, 2, 6), vec3(42, 0, 0),
]
