// The pocket. At rest its cloth holds the cable where it lies, and as it's moved the cable tumbles.
import math { tau }
import random
import vectors { vec3 }
import ../rules/cord { Cord }
import ../rules/space { Point, Vector }
import ./cable { Cable, step_seconds }

// The corners go clockwise from the top left.
pub const corners: List<Vector> = [
  vec3(-245, -225, 0), vec3(245, -225, 0), vec3(222, 160, 0), vec3(0, 245, 0), vec3(-222, 160, 0),
]

const seam_width = 22.0
const half_depth = 50.0
const top_speed = 1100.0
const carrying_speed = 300.0

data Wall { outward: Vector, distance: F64 }

const walls: List<Wall> = List.filled_by(corners.size, side_wall) + [
  Wall { outward: vec3(0, 0, 1), distance: half_depth },
  Wall { outward: vec3(0, 0, -1), distance: half_depth },
]

fn side_wall(i: Int) -> Wall {
  side = corners[(i + 1) % corners.size] - corners[i]
  outward = vec3(side.y, -side.x, 0).normalize_or_zero()
  Wall { outward, distance: outward.dot(corners[i]) - seam_width }
}

// A loose spiral with no crossings, from the plug on the outside to the earbud in the middle.
pub fn fresh_coil() -> Cord {
  cable.cord_along(List.filled_by(1000, i => {
    share = F64(i) / 1000.0
    angle = 3.75 + share * 3.0 * tau
    radius = 196.0 - 140.0 * share + 7.0 * (2.3 * angle).sin() + 45.0 * (-30.0 * share).exp()
    vec3(radius * angle.cos() * 1.08, radius * angle.sin() - 2.0, 0)
  }))
}

// Weaving a fresh coil's earbud along this, out over one turn and back under it, ties an overhand.
pub const first_lesson: List<Vector> = [
  vec3(-58, -66, 0), vec3(-38, -122, 0), vec3(20, -132, 0), vec3(66, -104, 0), vec3(40, -50, 0),
  vec3(18, 5, 0),
]

pub type Pocket {
  pub readonly offset: Vector = vec3(0, 0, 0),
  // How hard it has lately been shaken, from 0 to 1.
  pub readonly agitation: F64 = 0.0,
  // It was brought to rest off center, and hasn't been back to the middle since.
  is_stranded: Bool = false,
  rng: random.Rng,
  // These say how the cloth is folding, and which way each end is being flung.
  fold: Vector = vec3(0, 0, 0),
  flings: [Vector; 2] = [vec3(0.0, 0, 0); 2],
}

pub fn Pocket.new(seed: Int) -> Pocket { Pocket { rng: random.new(seed) } }

// Brings the pocket to rest at `offset`, and leaves the cable alone. Anywhere but the middle, that
// strands it.
pub fn Pocket.rest_at(edit self, offset: Point) {
  (@offset, @agitation) = (offset.place(), 0.0)
  @is_stranded = @offset.length() > 0.0
}

// Stops the pocket and the cable dead, wherever they are, which strands a pocket that's off center.
pub fn Pocket.stop(edit self, edit cable: Cable) {
  @rest_at(Point.near(@offset))
  cable.stop()
}

// Moves the pocket toward `goal`, and the cable with it. A stranded pocket ignores `goal`, and
// heads for the middle until it's there.
pub fn Pocket.step(edit self, edit cable: Cable, goal: Vector) {
  claim cable.is_one_move_from(old cable)

  if @is_stranded { return @carry_back(edit cable) }
  velocity = space.limited((goal - @offset) * 30.0, top_speed)
  @offset += velocity * step_seconds
  @agitation += (min(velocity.length() / 450.0, 1.0) - @agitation) * 6.0 * step_seconds
  @tumble(edit cable, velocity)
  cable.step(0.26 * @agitation, (edit places) => @confine(edit places))
}

// Nobody is shaking a stranded pocket, so the cable rides to the middle in it without tumbling.
fn Pocket.carry_back(edit self, edit cable: Cable) {
  step = Point.near(space.limited(-@offset, carrying_speed * step_seconds))
  @rest_at(Point.near(@offset).plus(step))
  cable.shift(step)
}

fn Pocket.tumble(edit self, edit cable: Cable, cloth_velocity: Vector) {
  if @rng.chance(3.0 * step_seconds) { @fold = any_direction(edit @rng) * tau }
  grip = 1.5 + 40.0 * (1.0 - @agitation).pow(4.0)
  for i in 0..=cable.last() {
    place = cable.place(i)
    churn = vec3(
      (place.y / 70.0 + @fold.x).sin(),
      (place.x / 70.0 + @fold.y).sin(),
      (F64(i) / 7.0 + @fold.z).sin(),
    )
    spreading = space.flat(place) * 3.0
    pressing = vec3(0, 0, -place.z * 150.0)
    rubbing = (cloth_velocity - cable.velocities[i]) * grip
    cable.velocities[i] += (pressing.mix(churn * 1200.0 + spreading, @agitation) + rubbing)
      * step_seconds
  }

  @fling(edit cable, 0, 0, 1)
  @fling(edit cable, 1, cable.last(), cable.last() - 1)
}

// The plug and the earbud are heavy, so a shake drives them in and out of the loops. That's what
// ties a knot.
fn Pocket.fling(edit self, edit cable: Cable, which: Int, end: Int, neck: Int) {
  if @rng.chance(7.0 * step_seconds) { @flings[which] = any_direction(edit @rng) }
  ahead = (cable.place(end) - cable.place(neck)).normalize_or_zero()
  cable.velocities[end] += (ahead + @flings[which] * 0.7) * (90_000.0 * @agitation * step_seconds)
}

fn any_direction(edit rng: random.Rng) -> Vector {
  vec3(rng.normal(), rng.normal(), rng.normal()).normalize_or_zero()
}

pub fn Pocket.confine(self, edit places: List<Vector>) {
  for edit place in places { place += space.limited(@nearest_inside(place) - place, 3.0) }
}

pub fn Pocket.nearest_inside(self, place: Vector) -> Vector {
  var inside = place
  for wall in walls {
    beyond = (inside - @offset).dot(wall.outward) - wall.distance
    if beyond > 0.0 { inside -= wall.outward * beyond }
  }

  inside
}

// Where a good shake has the pocket, at a time in seconds.
pub fn shaken_to(time: F64) -> Vector {
  vec3(42.0 * (17.0 * time).sin(), 26.0 * (23.0 * time).sin(), 0)
}
