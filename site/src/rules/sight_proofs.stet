// Why the signs of four areas and a volume decide whether one link hides another. Nothing here is
// ever run.
part of sight

// An area as it looks in the tilted view.
spec fn seen(a: Point, b: Point, c: Point) -> Int {
  ((b.x - a.x) * (c.y - a.y) - (b.y - a.y) * (c.x - a.x)) * far * far
    + ((b.y - a.y) * (c.z - a.z) - (b.z - a.z) * (c.y - a.y)) * far
    + ((b.z - a.z) * (c.x - a.x) - (b.x - a.x) * (c.z - a.z))
}

spec fn volume(a: Point, b: Point, c: Point, d: Point) -> Int {
  ((b.x - a.x) * (d.y - a.y) - (b.y - a.y) * (d.x - a.x)) * (c.z - a.z)
    + ((b.y - a.y) * (d.z - a.z) - (b.z - a.z) * (d.y - a.y)) * (c.x - a.x)
    + ((b.z - a.z) * (d.x - a.x) - (b.x - a.x) * (d.z - a.z)) * (c.y - a.y)
}

spec fn are_opposite(p: Int, q: Int) -> Bool { p < 0 < q or q < 0 < p }

// On the screen, each link has an end on either side of the other.
spec fn straddle(a: Point, b: Point, c: Point, d: Point) -> Bool {
  are_opposite(seen(c, d, a), seen(c, d, b)) and are_opposite(seen(a, b, c), seen(a, b, d))
}

proof fn areas_decide(a: Point, b: Point, c: Point, d: Point) {
  require may_be_links(a, b, c, d)

  spec cross = overlap(a.x, b.x, c.x, d.x)
    and overlap(a.y, b.y, c.y, d.y)
    and area(c, d, a).sign() * area(c, d, b).sign() < 0
    and area(a, b, c).sign() * area(a, b, d).sign() < 0
  spec is_over = area(a, b, d).volume(a, c) * area(a, b, d).sign() < 0
  claim hides(a, b, c, d) == (cross and is_over)
  claim hides(c, d, a, b) == (cross and not is_over)

  first_term_decides(c, d, a)
  first_term_decides(c, d, b)
  first_term_decides(a, b, c)
  first_term_decides(a, b, d)
  prove area(a, b, d).volume(a, c) == volume(a, b, c, d)
  straddling_decides(a, b, c, d)
}

proof fn first_term_decides(a: Point, b: Point, c: Point) {
  claim area(a, b, c).sign() == max(-1, min(seen(a, b, c), 1))
  claim if seen(a, b, c) == 0 { area(a, b, c) == Area { z: 0, x: 0, y: 0 } }
}

proof fn straddling_decides(a: Point, b: Point, c: Point, d: Point) {
  require may_be_links(a, b, c, d)

  spec is_over = are_opposite(volume(a, b, c, d), seen(a, b, d))
  claim hides(a, b, c, d) == (straddle(a, b, c, d) and is_over)
  claim hides(c, d, a, b) == (straddle(a, b, c, d) and not is_over)
  claim if straddle(a, b, c, d) { overlap(a.x, b.x, c.x, d.x) and overlap(a.y, b.y, c.y, d.y) }

  one_way(a, b, c, d)
  one_way(c, d, a, b)

  // Swapping the links keeps the volume and flips the area's sign, so just one of them is over.
  prove volume(c, d, a, b) == volume(a, b, c, d)
    and seen(c, d, a) - seen(c, d, b) == seen(a, b, d) - seen(a, b, c)
  if straddle(a, b, c, d) { has_depth(a, b, c, d) }
}

proof fn one_way(a: Point, b: Point, c: Point, d: Point) {
  spec is_over = straddle(a, b, c, d) and are_opposite(volume(a, b, c, d), seen(a, b, d))
  spec are_near = overlap(a.x, b.x, c.x, d.x) and overlap(a.y, b.y, c.y, d.y)
  claim hides(a, b, c, d) == is_over
  claim if hides(a, b, c, d) { are_near }

  prove every line: Sightline {
    if line.joins(a, b, c, d) and line.depth > 0 { is_over and are_near }
  } by {
    hiding_straddles(line, a, b, c, d)
    hiding_overlaps(line, a, b, c, d)
  }

  if is_over { prove through_crossing(a, b, c, d).depth > 0 }
}

// The areas themselves are the weights that pick the crossing's two spots.
spec fn through_crossing(a: Point, b: Point, c: Point, d: Point) -> Sightline {
  require straddle(a, b, c, d)
  claim result.joins(a, b, c, d)

  (p, q, r, s) = (seen(c, d, a), seen(c, d, b), seen(a, b, c), seen(a, b, d))
  if s > 0 {
    Sightline { a: -q, b: p, c: s, d: -r, depth: -volume(a, b, c, d) }
  } else {
    Sightline { a: q, b: -p, c: -s, d: r, depth: volume(a, b, c, d) }
  }
}

// With no volume, those two spots would be one, and the cord would touch itself.
proof fn has_depth(a: Point, b: Point, c: Point, d: Point) {
  require may_be_links(a, b, c, d) and straddle(a, b, c, d)
  claim volume(a, b, c, d) != 0

  line = through_crossing(a, b, c, d)
  prove every up: Point {
    if line.depth == 0 {
      not clearance.is_below(up, a, b, c, d) and not clearance.is_below(up, c, d, a, b)
    }
  } by {
    touching_is_level(line, up, a, b, c, d)
    touching_is_level(line.reversed(), up, c, d, a, b)
  }
}

spec fn Sightline.reversed(self) -> Sightline {
  Sightline { a: @c, b: @d, c: @a, d: @b, depth: -@depth }
}

proof fn touching_is_level(line: Sightline, up: Point, a: Point, b: Point, c: Point, d: Point) {
  require line.joins(a, b, c, d) and line.depth == 0
  claim not clearance.is_below(up, a, b, c, d)

  (p, q, r, s) = (
    clearance.height(up, a),
    clearance.height(up, b),
    clearance.height(up, c),
    clearance.height(up, d),
  )
  prove line.a * p + line.b * q == line.c * r + line.d * s
  gap_is_bounded(line, p, q, r, s)
}

// Along any axis, the gap between two spots lies within the gaps between their links' ends.
proof fn gap_is_bounded(line: Sightline, a: Int, b: Int, c: Int, d: Int) {
  require line.a >= 0
    and line.b >= 0
    and line.c >= 0
    and line.d >= 0
    and line.a + line.b == line.c + line.d

  spec gap = line.a * a + line.b * b - line.c * c - line.d * d
  claim (line.a + line.b) * (min(a, b) - max(c, d)) <= gap
  claim gap <= (line.a + line.b) * (max(a, b) - min(c, d))
}

// The tilt is too slight to carry a link across one step of the grid.
proof fn hiding_overlaps(line: Sightline, a: Point, b: Point, c: Point, d: Point) {
  require line.joins(a, b, c, d) and line.depth > 0
  claim overlap(a.x, b.x, c.x, d.x) and overlap(a.y, b.y, c.y, d.y)

  // The grid is only so deep, which limits how far the line of sight can drift sideways.
  gap_is_bounded(line, a.z, b.z, c.z, d.z)
  prove line.depth * far < line.a + line.b

  gap_is_bounded(line, a.x, b.x, c.x, d.x)
  gap_is_bounded(line, a.y, b.y, c.y, d.y)
}

proof fn hiding_straddles(line: Sightline, a: Point, b: Point, c: Point, d: Point) {
  require line.joins(a, b, c, d) and line.depth > 0
  claim straddle(a, b, c, d) and are_opposite(volume(a, b, c, d), seen(a, b, d))

  hiding_overlaps(line, a, b, c, d)
  prove a != b or c != d
  if a != b { ends_are_opposite(line, a, b, c, d) }
  if c != d { ends_are_opposite(line.reversed(), c, d, a, b) }
  depth_is_volume(line, a, b, c, d)
}

proof fn depth_is_volume(line: Sightline, a: Point, b: Point, c: Point, d: Point) {
  require line.joins(a, b, c, d)
  claim line.c * volume(a, b, c, d) + line.depth * seen(a, b, d) == 0
}

proof fn scaled(left: Int, right: Int, factor: Int) {
  require left == right
  claim left * factor == right * factor
}

// No bead is exactly behind a link in the tilted view, so a link that's hidden has an end each
// side.
proof fn ends_are_opposite(line: Sightline, a: Point, b: Point, c: Point, d: Point) {
  require line.joins(a, b, c, d) and line.depth != 0 and a != b
  claim are_opposite(seen(a, b, c), seen(a, b, d))

  (r, s) = (area(a, b, c), area(a, b, d))
  first_term_decides(a, b, c)
  first_term_decides(a, b, d)
  prove line.c * r.z + line.d * s.z == line.depth * ((b.y - a.y) * far - (b.x - a.x))
  scaled(line.a * a.y + line.b * b.y - line.c * c.y - line.d * d.y, line.depth, b.z - a.z)
  scaled(
    line.a * a.z + line.b * b.z - line.c * c.z - line.d * d.z,
    line.depth * far * far,
    b.y - a.y,
  )
  scaled(line.a + line.b, line.c + line.d, a.y * b.z - a.z * b.y)
  prove line.c * r.x + line.d * s.x == line.depth * ((b.z - a.z) - (b.y - a.y) * far * far)
  prove (b.y - a.y) * far != b.x - a.x or b.z - a.z != (b.y - a.y) * far * far
  prove line.c * r.z + line.d * s.z != 0 or line.c * r.x + line.d * s.x != 0
  prove line.c * seen(a, b, c) + line.d * seen(a, b, d) == 0
  balanced(line.c, seen(a, b, c), line.d, seen(a, b, d))
}

proof fn balanced(p_weight: Int, p: Int, q_weight: Int, q: Int) {
  require p_weight >= 0 and q_weight >= 0 and p_weight * p + q_weight * q == 0
  require (p_weight > 0 and p != 0) or (q_weight > 0 and q != 0)
  claim are_opposite(p, q)
}
