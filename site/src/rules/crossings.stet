// Records where a cord passes over and under itself, as it's seen from the front.
//
// All the decisions are made in whole numbers. A bead may lie exactly behind a link, or three links
// may cross at one spot, so the view is tilted by a vanishingly small amount, to look along
// (e, e * e, 1). Each area on the screen is then a polynomial in e, and its first term that isn't
// zero settles the tie.
import ./cord { Cord }
import ./diagram { Pass }
import ./space { Point, Vector }

// A pass, with how many links along the cord it is, and where that is in space.
pub data Sighting { pass: Pass, along: F64, place: Vector }

// Lists the passes in order along the cord. Crossings are numbered as they're first met.
pub fn record(cord: Cord) -> List<Sighting> {
  beads = cord.beads
  var numbers = Map<(Int, Int), Int>(), sightings = List<Sighting>()
  for link in 0..beads.size - 1 {
    for hit in hits_on(beads, link) {
      next_number = numbers.size + 1
      crossing = numbers.get_or_insert((min(link, hit.other), max(link, hit.other)), next_number)
      sightings.push(Sighting {
        pass: Pass { crossing, is_over: hit.is_over },
        along: F64(link) + hit.share(),
        place: beads[link].place().mix(beads[link + 1].place(), hit.share()),
      })
    }
  }

  sightings
}

// Another link crosses this one, and cuts it in the ratio of `before` to `after`.
data Hit { other: Int, is_over: Bool, before: Area, after: Area }

fn hits_on(beads: [Point], link: Int) -> List<Hit> {
  var hits = List<Hit>()
  (a, b) = (beads[link], beads[link + 1])
  for other in 0..beads.size - 1 {
    (c, d) = (beads[other], beads[other + 1])
    if not overlap(a.x, b.x, c.x, d.x) or not overlap(a.y, b.y, c.y, d.y) { continue }
    (before, after, beyond) = (area(c, d, a), area(c, d, b), area(a, b, d))
    if before.sign() * after.sign() >= 0 or area(a, b, c).sign() * beyond.sign() >= 0 { continue }

    // The other link is underneath if its start is behind the plane of the other three beads.
    is_over = beyond.volume(a, c) * beyond.sign() < 0
    hits.push(Hit { other, is_over, before: before.abs(), after: after.abs() })
  }

  hits.sort_with((p, q) => p.before.times(q.after) < q.before.times(p.after))
  hits
}

fn overlap(a: Int, b: Int, c: Int, d: Int) -> Bool {
  min(a, b) <= max(c, d) and min(c, d) <= max(a, b)
}

fn Hit.share(self) -> F64 { F64(@before.z) / F64(max(@before.z + @after.z, 1)) }

// Twice a triangle's signed area, seen along each axis. In the tilted view it's z + x e + y e e.
data Area { z: Int, x: Int, y: Int }

fn area(a: Point, b: Point, c: Point) -> Area {
  Area {
    z: (b.x - a.x) * (c.y - a.y) - (b.y - a.y) * (c.x - a.x),
    x: (b.y - a.y) * (c.z - a.z) - (b.z - a.z) * (c.y - a.y),
    y: (b.z - a.z) * (c.x - a.x) - (b.x - a.x) * (c.z - a.z),
  }
}

fn Area.sign(self) -> Int {
  leading = if @z != 0 { @z } else if @x != 0 { @x } else { @y }
  leading.clamp(-1, 1)
}

fn Area.abs(self) -> Area { Area { z: @z * @sign(), x: @x * @sign(), y: @y * @sign() } }

fn Area.volume(self, corner: Point, apex: Point) -> i128 {
  i128(@x) * (apex.x - corner.x) + i128(@y) * (apex.y - corner.y) + i128(@z) * (apex.z - corner.z)
}

// The terms of the product, with the largest first, so that two of these compare as tuples.
fn Area.times(self, other: Area) -> (i128, i128, i128, i128, i128) {
  (z, x, y) = (i128(@z), i128(@x), i128(@y))
  (
    z * other.z,
    z * other.x + x * other.z,
    z * other.y + x * other.x + y * other.z,
    x * other.y + y * other.x,
    y * other.y,
  )
}
