// Records where a cord passes over and under itself, as it's seen from the front.
import ./clearance
import ./cord { Cord }
import ./diagram { Pass }
import ./sight { Cut }
import ./space { Point, Vector }

// A pass, with how many links along the cord it is, and where that is in space.
pub data Sighting { pass: Pass, along: F64, place: Vector }

// Lists the passes in order along the cord. Crossings are numbered as they're first met.
pub fn record(cord: Cord) -> List<Sighting> {
  beads = cord.beads
  var numbers = Map<(Int, Int), Int>(), sightings = List<Sighting>()
  for link in 0..beads.size - 1 {
    for hit in hits_on(cord, link) {
      next_number = numbers.size + 1
      crossing = numbers.get_or_insert((min(link, hit.other), max(link, hit.other)), next_number)
      sightings.push(Sighting {
        pass: Pass { crossing, is_over: hit.cut.is_over },
        along: F64(link) + hit.cut.share(),
        place: beads[link].place().mix(beads[link + 1].place(), hit.cut.share()),
      })
    }
  }

  sightings
}

data Hit { other: Int, cut: Cut }

fn hits_on(cord: Cord, link: Int) -> List<Hit> {
  require 0 <= link < cord.beads.size - 1

  beads = cord.beads
  var hits = List<Hit>()
  (a, b) = (beads[link], beads[link + 1])
  for other in 0..beads.size - 1 {
    proof are_links(cord, link, other)
    if sight.cut(a, b, beads[other], beads[other + 1]) is some(cut) {
      hits.push(Hit { other, cut })
    }
  }

  hits.sort_with((p, q) => p.cut.precedes(q.cut))
  hits
}

proof fn are_links(cord: Cord, link: Int, other: Int) {
  spec beads = cord.beads

  require 0 <= link < beads.size - 1 and 0 <= other < beads.size - 1

  claim sight.may_be_links(beads[link], beads[link + 1], beads[other], beads[other + 1])

  if (link - other).abs() > 1 {
    clearance.links_are_apart(beads, min(link, other), max(link, other))
  }
}
