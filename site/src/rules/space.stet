// The cord moves in floats, but it's always kept on a fine grid of whole numbers, so that the tests
// for touching and for crossing are exact. x points right, y down, and z toward the viewer.
import json { Json }
import vectors { vec3 }

const grid_steps = 1024.0  // This many make a unit, which is about a pixel.
const farthest = 4_194_304

pub type Vector = vectors.Vec3<F64>
pub type Coordinate = Int where -farthest <= it <= farthest

pub data Point { x: Coordinate, y: Coordinate, z: Coordinate }
pub Point is Json

pub fn Point.near(place: Vector) -> Point {
  Point { x: snap(place.x), y: snap(place.y), z: snap(place.z) }
}

fn snap(units: F64) -> Coordinate {
  (units * grid_steps + 0.5).floor().to_int_clamped(-farthest, farthest)
}

pub fn Point.place(self) -> Vector { vec3(F64(@x), F64(@y), F64(@z)) / grid_steps }

pub fn Point.plus(self, step: Point) -> Point {
  Point { x: @x + step.x, y: @y + step.y, z: @z + step.z }
}

pub fn flat(vector: Vector) -> Vector { vec3(vector.x, vector.y, 0) }

pub fn limited(vector: Vector, most: F64) -> Vector {
  length = vector.length()
  if length > most { vector * (most / length) } else { vector }
}

// Where the segments ab and cd are closest, as a share of the way along each.
pub fn closest_shares(a: Vector, b: Vector, c: Vector, d: Vector) -> (F64, F64) {
  (u, v, w) = (b - a, d - c, a - c)
  (uu, vv, uv) = (max(u.dot(u), 1e-9), max(v.dot(v), 1e-9), u.dot(v))
  skew = uu * vv - uv * uv
  guess = if skew > 1e-9 { ((uv * v.dot(w) - vv * u.dot(w)) / skew).clamp(0.0, 1.0) } else { 0.5 }
  along_cd = ((uv * guess + v.dot(w)) / vv).clamp(0.0, 1.0)
  (((uv * along_cd - u.dot(w)) / uu).clamp(0.0, 1.0), along_cd)
}

// The shortest way from the segment ab to the segment cd.
pub fn gap_between(a: Vector, b: Vector, c: Vector, d: Vector) -> Vector {
  (along_ab, along_cd) = closest_shares(a, b, c, d)
  c.mix(d, along_cd) - a.mix(b, along_ab)
}
