// Whether one link hides another, as it's seen from the front.
//
// All the decisions are made in whole numbers. A bead may lie exactly behind a link, or three links
// may cross at one spot, so the view is tilted by a vanishingly small amount, to look along
// (e, e * e, 1). Each area on the screen is then a polynomial in e, and its first term that isn't
// zero settles the tie.
import ./clearance
import ./space { Point }

part sight_proofs

// On the cord's grid, an e of one over this is small enough. The viewer is toward (far, 1, far *
// far).
const far = 1 << 50

// Weights that pick a spot on the link ab and one on the link cd, and how far apart those are.
spec data Sightline { a: Int, b: Int, c: Int, d: Int, depth: Int }

// The way from the spot on cd to the spot on ab is along the line of sight.
spec fn Sightline.joins(self, a: Point, b: Point, c: Point, d: Point) -> Bool {
  @a >= 0
    and @b >= 0
    and @c >= 0
    and @d >= 0
    and @a + @b == @c + @d
    and @a + @b > 0
    and @a * a.x + @b * b.x - @c * c.x - @d * d.x == @depth * far
    and @a * a.y + @b * b.y - @c * c.y - @d * d.y == @depth
    and @a * a.z + @b * b.z - @c * c.z - @d * d.z == @depth * far * far
}

// Some spot on the link ab is straight in front of a spot on the link cd.
pub spec fn hides(a: Point, b: Point, c: Point, d: Point) -> Bool {
  opaque

  any line: Sightline { line.joins(a, b, c, d) and line.depth > 0 }
}

// Any two links of a cord share a bead, or else are clear of each other.
pub spec fn may_be_links(a: Point, b: Point, c: Point, d: Point) -> Bool {
  a == c or a == d or b == c or clearance.are_apart(a, b, c, d) or clearance.are_apart(c, d, a, b)
}

// Another link crosses this one, and cuts it in the ratio of `before` to `after`.
pub type Cut { pub readonly is_over: Bool, before: Area, after: Area }

// Finds where the link cd crosses the link ab, if it does.
pub fn cut(a: Point, b: Point, c: Point, d: Point) -> Cut? {
  proved require may_be_links(a, b, c, d)
  claim hides(a, b, c, d) == (result?.is_over == true)
  claim hides(c, d, a, b) == (result?.is_over == false)

  proof areas_decide(a, b, c, d)
  if not overlap(a.x, b.x, c.x, d.x) or not overlap(a.y, b.y, c.y, d.y) { return none }
  (before, after, beyond) = (area(c, d, a), area(c, d, b), area(a, b, d))
  if before.sign() * after.sign() >= 0 or area(a, b, c).sign() * beyond.sign() >= 0 { return none }

  // The other link is underneath if its start is behind the plane of the other three beads.
  is_over = beyond.volume(a, c) * beyond.sign() < 0
  Cut { is_over, before: before.abs(), after: after.abs() }
}

// On the screen, c is to the right of the way from a to b, and d is to its left.
pub spec fn goes_leftward(a: Point, b: Point, c: Point, d: Point) -> Bool {
  opaque

  seen(a, b, c) > 0 and seen(a, b, d) < 0
}

// Whether the link cd, which the link ab hides, passes from ab's right to its left.
pub fn passes_leftward(a: Point, b: Point, c: Point, d: Point) -> Bool {
  claim if hides(a, b, c, d) {
    result == goes_leftward(a, b, c, d) and result != goes_leftward(a, b, d, c)
  }

  proof one_way(a, b, c, d)
  area(a, b, c).sign() > area(a, b, d).sign()
}

pub fn Cut.precedes(self, other: Cut) -> Bool {
  @before.times(other.after) < other.before.times(@after)
}

pub fn Cut.share(self) -> F64 { F64(@before.z) / F64(max(@before.z + @after.z, 1)) }

fn overlap(a: Int, b: Int, c: Int, d: Int) -> Bool {
  min(a, b) <= max(c, d) and min(c, d) <= max(a, b)
}

// Twice a triangle's signed area, seen along each axis. In the tilted view it's z + x e + y e e.
data Area { z: Int, x: Int, y: Int }

fn area(a: Point, b: Point, c: Point) -> Area {
  Area {
    z: (b.x - a.x) * (c.y - a.y) - (b.y - a.y) * (c.x - a.x),
    x: (b.y - a.y) * (c.z - a.z) - (b.z - a.z) * (c.y - a.y),
    y: (b.z - a.z) * (c.x - a.x) - (b.x - a.x) * (c.z - a.z),
  }
}

fn Area.sign(self) -> Int {
  leading = if @z != 0 { @z } else if @x != 0 { @x } else { @y }
  leading.clamp(-1, 1)
}

fn Area.abs(self) -> Area { Area { z: @z * @sign(), x: @x * @sign(), y: @y * @sign() } }

fn Area.volume(self, corner: Point, apex: Point) -> i128 {
  i128(@x) * (apex.x - corner.x) + i128(@y) * (apex.y - corner.y) + i128(@z) * (apex.z - corner.z)
}

// The terms of the product, with the largest first, so that two of these compare as tuples.
fn Area.times(self, other: Area) -> (i128, i128, i128, i128, i128) {
  (z, x, y) = (i128(@z), i128(@x), i128(@y))
  (
    z * other.z,
    z * other.x + x * other.z,
    z * other.y + x * other.x + y * other.z,
    x * other.y + y * other.x,
    y * other.y,
  )
}
