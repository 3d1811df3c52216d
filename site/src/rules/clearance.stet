// Finds the links of a cord that might touch during a move.
//
// A cord is a chain of beads with straight links between them, and in a move each bead goes along a
// straight line. If one link is wholly below another in some direction, both before the move and
// after it, then it's below at every instant between, so the two can't have touched. Neighbors
// share a bead, so they both have to climb in some direction. Then one is below that bead and the
// other is above it.
import ./space { Point, Vector }

// A link's two beads, before a move and after it.
pub data Sweep { from: Point, to: Point, next_from: Point, next_to: Point }

fn sweep(before: [Point], after: [Point], link: Int) -> Sweep {
  require 0 <= link < before.size - 1 and after.size == before.size

  Sweep {
    from: before[link],
    to: before[link + 1],
    next_from: after[link],
    next_to: after[link + 1],
  }
}

pub fn height(up: Point, point: Point) -> Int { up.x * point.x + up.y * point.y + up.z * point.z }

pub fn is_below(up: Point, a: Point, b: Point, c: Point, d: Point) -> Bool {
  max(height(up, a), height(up, b)) < min(height(up, c), height(up, d))
}

pub spec fn are_apart(a: Point, b: Point, c: Point, d: Point) -> Bool {
  any up: Point { is_below(up, a, b, c, d) }
}

fn stays_below(up: Point, low: Sweep, high: Sweep) -> Bool {
  is_below(up, low.from, low.to, high.from, high.to)
    and is_below(up, low.next_from, low.next_to, high.next_from, high.next_to)
}

spec fn stay_apart(a: Sweep, b: Sweep) -> Bool {
  any up: Point { stays_below(up, a, b) }
}

fn climbs(up: Point, link: Sweep) -> Bool {
  height(up, link.from) < height(up, link.to)
    and height(up, link.next_from) < height(up, link.next_to)
}

spec fn stay_open(a: Sweep, b: Sweep) -> Bool {
  any up: Point { climbs(up, a) and climbs(up, b) }
}

// No two links touch during this move, except that neighbors share their one bead.
pub spec fn is_clear(before: [Point], after: [Point]) -> Bool {
  after.size == before.size
    and (every later in 0..before.size - 1 {
      every earlier in 0..later - 1 {
        stay_apart(sweep(before, after, earlier), sweep(before, after, later))
      }
    })
    and every link in 1..before.size - 1 {
      stay_open(sweep(before, after, link - 1), sweep(before, after, link))
    }
}

// A clear move leaves the cord clear of itself.
pub proof fn ends_clear(before: [Point], after: [Point]) {
  require is_clear(before, after)
  claim is_clear(after, after)
}

// A clear move is just as clear backwards.
pub proof fn reverses(before: [Point], after: [Point]) {
  require is_clear(before, after)
  claim is_clear(after, before)
}

// A cord that's clear of itself stays so while all its beads take the same step.
pub proof fn shifts(before: [Point], after: [Point], step: Point) {
  require is_clear(before, before) and after.size == before.size
  require every i, bead in before { after[i] == bead.plus(step) }
  claim is_clear(before, after)

  prove every up: Point {
    every i, bead in before { height(up, after[i]) == height(up, bead) + height(up, step) }
  }
}

pub proof fn links_are_apart(beads: [Point], earlier: Int, later: Int) {
  require is_clear(beads, beads) and 0 <= earlier < later - 1 and later < beads.size - 1
  claim are_apart(beads[earlier], beads[earlier + 1], beads[later], beads[later + 1])

  prove stay_apart(sweep(beads, beads, earlier), sweep(beads, beads, later))
}

// Returns each pair of links that it can't show to stay apart.
pub fn clashes(before: [Point], after: [Point]) -> List<(Size, Size)> {
  require after.size == before.size
  claim if result.is_empty() { is_clear(before, after) }

  sweeps = List.filled_by(max(before.size - 1, 0), link => sweep(before, after, link))
  near_misses(sweeps) + folds(sweeps)
}

fn folds(sweeps: [Sweep]) -> List<(Size, Size)> {
  claim if result.is_empty() {
    every link in 1..sweeps.size { stay_open(sweeps[link - 1], sweeps[link]) }
  }

  var found = List<(Size, Size)>()
  for link in 1..sweeps.size {
    if not have_opening(sweeps[link - 1], sweeps[link]) { found.push((link - 1, link)) }
  }

  found
}

fn near_misses(sweeps: [Sweep]) -> List<(Size, Size)> {
  claim if result.is_empty() {
    every j in 0..sweeps.size {
      every i in 0..j - 1 { stay_apart(sweeps[i], sweeps[j]) }
    }
  }

  boxes = sweeps.map(box_around)
  var found = List<(Size, Size)>()
  for later in 0..sweeps.size {
    for earlier in 0..later - 1 {
      invariant if found.is_empty() {
        (every j in 0..later {
          every i in 0..j - 1 { stay_apart(sweeps[i], sweeps[j]) }
        }) and every i in 0..earlier { stay_apart(sweeps[i], sweeps[later]) }
      }

      proof boxes_keep_apart(sweeps[earlier], sweeps[later])
      if boxes[earlier].meets(boxes[later]) and not have_gap(sweeps[earlier], sweeps[later]) {
        found.push((earlier, later))
      }
    }
  }

  found
}

// Most pairs are so far apart that the boxes round them settle it.
data Bounds { low: Point, high: Point }

fn box_around(link: Sweep) -> Bounds {
  (a, b, c, d) = (link.from, link.to, link.next_from, link.next_to)
  Bounds { low: least(least(a, b), least(c, d)), high: most(most(a, b), most(c, d)) }
}

fn least(a: Point, b: Point) -> Point {
  Point { x: min(a.x, b.x), y: min(a.y, b.y), z: min(a.z, b.z) }
}

fn most(a: Point, b: Point) -> Point {
  Point { x: max(a.x, b.x), y: max(a.y, b.y), z: max(a.z, b.z) }
}

fn Bounds.meets(self, other: Bounds) -> Bool {
  @low.x <= other.high.x
    and other.low.x <= @high.x
    and @low.y <= other.high.y
    and other.low.y <= @high.y
    and @low.z <= other.high.z
    and other.low.z <= @high.z
}

proof fn boxes_keep_apart(a: Sweep, b: Sweep) {
  claim box_around(a).meets(box_around(b)) or stay_apart(a, b)

  shows_apart(Point { x: 1, y: 0, z: 0 }, a, b)
  shows_apart(Point { x: -1, y: 0, z: 0 }, a, b)
  shows_apart(Point { x: 0, y: 1, z: 0 }, a, b)
  shows_apart(Point { x: 0, y: -1, z: 0 }, a, b)
  shows_apart(Point { x: 0, y: 0, z: 1 }, a, b)
  shows_apart(Point { x: 0, y: 0, z: -1 }, a, b)
}

proof fn shows_apart(up: Point, a: Sweep, b: Sweep) {
  claim if stays_below(up, a, b) { stay_apart(a, b) }
}

// Links are kept this many units apart, so that the next move can still find the gap.
const least_gap = 1.0

// Floats only suggest the direction, and whole numbers decide.
fn have_gap(a: Sweep, b: Sweep) -> Bool {
  claim if result { stay_apart(a, b) }

  gap = space.gap_between(
    a.next_from.place(),
    a.next_to.place(),
    b.next_from.place(),
    b.next_to.place(),
  )
  gap.length() >= least_gap and stays_below(Point.near(gap), a, b)
}

// In the same way, the angle between neighbors is kept to about this many radians.
const least_opening = 0.05

fn have_opening(a: Sweep, b: Sweep) -> Bool {
  claim if result { stay_open(a, b) }

  // Most bends are so gentle that the first link's own direction settles it.
  (from, to) = (a.next_from, a.next_to)
  ahead = Point { x: (to.x - from.x) / 2, y: (to.y - from.y) / 2, z: (to.z - from.z) / 2 }
  if climbs(ahead, a) and climbs(ahead, b) { return true }

  at_end = onward(a.next_from, a.next_to, b.next_to)
  if at_end.length() < least_opening { return false }

  // If the bend swings a long way, the direction that it has halfway is likelier to suit.
  both_climb(at_end, a, b) or both_climb(at_end + onward(a.from, a.to, b.to), a, b)
}

fn both_climb(direction: Vector, a: Sweep, b: Sweep) -> Bool {
  claim if result { stay_open(a, b) }

  up = Point.near(direction * 100.0)
  climbs(up, a) and climbs(up, b)
}

// The way that the cord runs through a bend. The sharper the bend, the shorter this is.
fn onward(from: Point, bend: Point, to: Point) -> Vector {
  (bend.place() - from.place()).normalize_or_zero()
    + (to.place() - bend.place()).normalize_or_zero()
}

// Two weights that pick a place between two others. (1, 3) is three quarters of the way.
pub data Blend { first: Size, second: Size } where first + second > 0

spec fn blend(weights: Blend, first: Int, second: Int) -> Int {
  weights.first * first + weights.second * second
}

// A spot on a link, at an instant of its move, multiplied by the totals of the two blends.
spec fn spot(link: Sweep, along: Blend, time: Blend) -> (Int, Int, Int) {
  (a, b, c, d) = (link.from, link.to, link.next_from, link.next_to)
  (
    blend(time, blend(along, a.x, b.x), blend(along, c.x, d.x)),
    blend(time, blend(along, a.y, b.y), blend(along, c.y, d.y)),
    blend(time, blend(along, a.z, b.z), blend(along, c.z, d.z)),
  )
}

// This is the harm that `is_clear` is there to prevent. If spots on two links are in the same place
// at any instant of a move, they're just the bead where one link ends and the next begins.
pub proof fn never_touches_itself(
  before: [Point],
  after: [Point],
  earlier: Int,
  later: Int,
  on_earlier: Blend,
  on_later: Blend,
  time: Blend,
) {
  require is_clear(before, after) and 0 <= earlier < later < before.size - 1
  require on_earlier.first + on_earlier.second == on_later.first + on_later.second

  spec a = sweep(before, after, earlier)
  spec b = sweep(before, after, later)
  claim if spot(a, on_earlier, time) == spot(b, on_later, time) {
    later == earlier + 1 and on_earlier.first == 0 and on_later.second == 0
  }

  meet = spot(a, on_earlier, time) == spot(b, on_later, time)
  if later > earlier + 1 {
    prove every up: Point {
      if stays_below(up, a, b) { not meet }
    } by {
      never_meet(up, a, b, on_earlier, on_later, time)
    }
  } else if on_earlier.first + on_later.second > 0 {
    prove every up: Point {
      if climbs(up, a) and climbs(up, b) { not meet }
    } by {
      never_fold(up, a, b, on_earlier, on_later, time)
    }
  }
}

proof fn never_fold(up: Point, a: Sweep, b: Sweep, on_a: Blend, on_b: Blend, time: Blend) {
  require climbs(up, a) and climbs(up, b) and a.to == b.from and a.next_to == b.next_from
  require on_a.first + on_a.second == on_b.first + on_b.second and on_a.first + on_b.second > 0
  claim spot(a, on_a, time) != spot(b, on_b, time)

  blends_climb(on_a, on_b, height(up, a.from), height(up, a.to), height(up, b.to))
  blends_climb(on_a, on_b, height(up, a.next_from), height(up, a.next_to), height(up, b.next_to))
  prove spot_height(up, a, on_a, time) < spot_height(up, b, on_b, time)
}

pub proof fn never_meet(up: Point, a: Sweep, b: Sweep, on_a: Blend, on_b: Blend, time: Blend) {
  require stays_below(up, a, b)
  require on_a.first + on_a.second == on_b.first + on_b.second
  claim spot(a, on_a, time) != spot(b, on_b, time)

  blends_keep_order(
    on_a,
    height(up, a.from),
    height(up, a.to),
    on_b,
    height(up, b.from),
    height(up, b.to),
  )
  blends_keep_order(
    on_a,
    height(up, a.next_from),
    height(up, a.next_to),
    on_b,
    height(up, b.next_from),
    height(up, b.next_to),
  )
  prove spot_height(up, a, on_a, time) < spot_height(up, b, on_b, time)
}

spec fn spot_height(up: Point, link: Sweep, along: Blend, time: Blend) -> Int {
  claim result
    == up.x * spot(link, along, time).0
      + up.y * spot(link, along, time).1
      + up.z * spot(link, along, time).2

  blend(
    time,
    blend(along, height(up, link.from), height(up, link.to)),
    blend(along, height(up, link.next_from), height(up, link.next_to)),
  )
}

proof fn blends_keep_order(low: Blend, a: Int, b: Int, high: Blend, c: Int, d: Int) {
  require max(a, b) < min(c, d) and low.first + low.second == high.first + high.second
  claim blend(low, a, b) < blend(high, c, d)
}

proof fn blends_climb(low: Blend, high: Blend, a: Int, b: Int, c: Int) {
  require a < b < c and low.first + low.second == high.first + high.second
  require low.first + high.second > 0
  claim blend(low, a, b) < blend(high, b, c)
}
