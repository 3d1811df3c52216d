// Records where a cord passes over and under itself, as it's seen from the front.
import ./clearance
import ./cord { Cord }
import ./diagram { Hand, Pass }
import ./sight { Cut }
import ./space { Vector }

// Two links of a cord, of which the upper is nearer the viewer.
pub data Overlap { upper: Int, lower: Int }

// A pass, with the links that make it, how many links along the cord it is, and where that is in
// space.
pub data Sighting { pass: Pass, links: Overlap, along: F64, place: Vector }

spec fn is_crossing(cord: Cord, links: Overlap) -> Bool {
  (beads, upper, lower) = (cord.beads, links.upper, links.lower)
  0 <= upper < beads.size - 1
    and 0 <= lower < beads.size - 1
    and sight.hides(beads[upper], beads[upper + 1], beads[lower], beads[lower + 1])
}

spec fn Overlap.link(self, is_over: Bool) -> Int {
  if is_over { @upper } else { @lower }
}

// Lists the passes in order along the cord. Crossings are numbered as they're first met.
pub fn record(cord: Cord) -> List<Sighting> {
  // No crossing is made up, and none is missed.
  claim every it in result { is_crossing(cord, it.links) }
  claim every links: Overlap {
    if is_crossing(cord, links) {
      any it in result { it.links == links }
    }
  }

  // Each has its own number, and is listed once over and once under.
  claim every a in result {
    every b in result { (a.pass.crossing == b.pass.crossing) == (a.links == b.links) }
  }

  claim diagram.is_paired(result.map(it => it.pass))

  // The list follows the cord link by link, and says "over" on the link that's nearer.
  claim every i in 1..result.size {
    result[i - 1].links.link(result[i - 1].pass.is_over)
      <= result[i].links.link(result[i].pass.is_over)
  }

  beads = cord.beads
  hits = hits_along(cord)
  passes = numbered(hits)
  sightings = List.filled_by(hits.size, i => {
    (links, share) = (hits[i].links, hits[i].cut.share())
    link = if passes[i].is_over { links.upper } else { links.lower }
    Sighting {
      pass: passes[i],
      links,
      along: F64(link) + share,
      place: beads[link].place().mix(beads[link + 1].place(), share),
    }
  })

  prove every i, hit in hits { sightings[i].links == hit.links }
  sightings
}

spec fn is_plus(cord: Cord, links: Overlap) -> Bool {
  (beads, upper, lower) = (cord.beads, links.upper, links.lower)
  is_crossing(cord, links)
    and sight.goes_leftward(beads[upper], beads[upper + 1], beads[lower], beads[lower + 1])
}

// Gives the hand of each crossing that was recorded, in the order of their numbers.
pub fn hands(cord: Cord, sightings: [Sighting]) -> List<Hand> {
  claim result.size == sightings.size / 2
  claim if identical(sightings, record(cord)) {
    every i, hand in result {
      every it in sightings {
        it.pass.crossing != i + 1 or (hand == :plus) == is_plus(cord, it.links)
      }
    }
  }

  List.filled_by(sightings.size / 2, i => {
    sighting =
      sightings.first_where(it => it.pass.crossing == i + 1) else panic("every crossing is listed")
    hand_of(cord, sighting.links)
  })
}

fn hand_of(cord: Cord, links: Overlap) -> Hand {
  (beads, upper, lower) = (cord.beads, links.upper, links.lower)
  leftward = sight.passes_leftward(beads[upper], beads[upper + 1], beads[lower], beads[lower + 1])
  if leftward { :plus } else { :minus }
}

// A pass that has no number yet.
data Hit { links: Overlap, cut: Cut }

spec fn Hit.link(self) -> Int { @links.link(@cut.is_over) }

spec fn has_hit(hits: [Hit], links: Overlap, is_over: Bool) -> Bool {
  any hit in hits { hit.links == links and hit.cut.is_over == is_over }
}

spec fn has_no_repeats(hits: [Hit]) -> Bool {
  hits.all_distinct(hit => (hit.links, hit.cut.is_over))
}

fn hits_along(cord: Cord) -> List<Hit> {
  claim has_no_repeats(result)
  claim every hit in result { is_crossing(cord, hit.links) }
  claim every links: Overlap {
    every is_over: Bool {
      if is_crossing(cord, links) { has_hit(result, links, is_over) }
    }
  }

  claim every i in 1..result.size { result[i - 1].link() <= result[i].link() }

  var hits = List<Hit>()
  for link in 0..cord.beads.size - 1 {
    invariant every hit in hits { is_crossing(cord, hit.links) and hit.link() < link }
    invariant every links: Overlap {
      every is_over: Bool {
        if is_crossing(cord, links) and links.link(is_over) < link { has_hit(hits, links, is_over) }
      }
    }

    hits.append(hits_on(cord, link))
  }

  hits
}

fn hits_on(cord: Cord, link: Int) -> List<Hit> {
  require 0 <= link < cord.beads.size - 1
  claim has_no_repeats(result)
  claim every hit in result { is_crossing(cord, hit.links) and hit.link() == link }
  claim every links: Overlap {
    every is_over: Bool {
      if is_crossing(cord, links) and links.link(is_over) == link {
        has_hit(result, links, is_over)
      }
    }
  }

  beads = cord.beads
  var hits = List<Hit>()
  (a, b) = (beads[link], beads[link + 1])
  for other in 0..beads.size - 1 {
    invariant every hit in hits {
      is_crossing(cord, hit.links)
        and hit.link() == link
        and hit.links.link(not hit.cut.is_over) < other
    }

    invariant every links: Overlap {
      every is_over: Bool {
        if is_crossing(cord, links)
            and links.link(is_over) == link
            and links.link(not is_over) < other {
          has_hit(hits, links, is_over)
        }
      }
    }

    proof are_links(cord, link, other)
    cut = sight.cut(a, b, beads[other], beads[other + 1]) else continue
    (upper, lower) = if cut.is_over { (link, other) } else { (other, link) }
    hits.push(Hit { links: Overlap { upper, lower }, cut })
  }

  hits.sort_with((p, q) => p.cut.precedes(q.cut))
  hits
}

proof fn are_links(cord: Cord, link: Int, other: Int) {
  spec beads = cord.beads

  require 0 <= link < beads.size - 1 and 0 <= other < beads.size - 1

  claim sight.may_be_links(beads[link], beads[link + 1], beads[other], beads[other + 1])

  if (link - other).abs() > 1 {
    clearance.links_are_apart(beads, min(link, other), max(link, other))
  }
}

fn numbered(hits: [Hit]) -> List<Pass> {
  proved require has_no_repeats(hits)
  proved require every hit in hits {
    has_hit(hits, hit.links, true) and has_hit(hits, hit.links, false)
  }

  claim result.size == hits.size and diagram.is_paired(result)
  claim every i, pass in result { pass.is_over == hits[i].cut.is_over }
  claim every i, a in result {
    every j, b in result {
      (a.crossing == b.crossing) == (hits[i].links == hits[j].links)
    }
  }

  met = Set.of(hits.map(hit => hit.links)).keys()
  passes = hits.map(hit => {
    place = met.find(hit.links) else panic("every crossing has been met")
    Pass { crossing: place + 1, is_over: hit.cut.is_over }
  })

  prove every n in 1..met.size + 1 { diagram.has_both_passes(passes, n) } by {
    prove has_hit(hits, met[n - 1], true) and has_hit(hits, met[n - 1], false)
  }

  proof diagram.pairs_fill_the_list(passes, met.size)
  passes
}
