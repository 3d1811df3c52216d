// How strands push on each other, and on the hands that hold the ends.
//
// The cord holds back any link that's sent through another, and refuses a move that passes a held
// end. A cable that kept asking for such a move would be stuck for good, so these pushes keep
// everything on the side where it began the step.
import vectors { vec3 }
import ../rules/space { Vector }

// Strands push each other this far apart. They're drawn thinner, so a tight knot can still be read.
const full_thickness = 15.0

// A hard pull can squeeze them, but only this far.
const core_thickness = 6.0
const core_rounds = 8

const hand_width = 6.0

// Whatever is inside a core or a hand is eased out by this much in each step.
const recovery = 0.5

// Two links that are closest at the shares `s` and `t` of their lengths, where `normal` points from
// a to b.
pub type Contact { a: Int, b: Int, s: F64, t: F64, normal: Vector, gap: F64, thickness: F64 }

// Finds the links that could press on each other in this step. From a link that's far away, the
// cable needs several more to come near, so those are skipped.
pub fn among(places: [Vector], rest_length: F64) -> List<Contact> {
  middles = List.filled_by(places.size - 1, i => places[i].mix(places[i + 1], 0.5))
  lengths = List.filled_by(places.size - 1, i => (places[i + 1] - places[i]).length())
  var found = List<Contact>(), longest = rest_length
  for length in lengths { longest = max(longest, length) }
  for a in 0..middles.size {
    var b = a + 2
    while b < middles.size {
      room = (middles[b] - middles[a]).length() - lengths[a] / 2.0 - full_thickness
      if room < lengths[b] / 2.0 {
        stretch = max(lengths[a], lengths[b]) - rest_length
        found.push(between(places, a, b, thickness_at(stretch)))
      }

      b += (room / longest - 0.5).to_int_clamped(1, 1000)
    }
  }

  found
}

// A link that's stretched gets thinner. Otherwise it would take up more room in a packed tangle,
// which would stretch the others, and the whole tangle would swell.
fn thickness_at(stretch: F64) -> F64 {
  (full_thickness - 2.0 * (stretch - 1.0)).clamp(core_thickness, full_thickness)
}

fn between(places: [Vector], a: Int, b: Int, thickness: F64) -> Contact {
  (s, t) = space.closest_shares(places[a], places[a + 1], places[b], places[b + 1])
  way = places[b].mix(places[b + 1], t) - places[a].mix(places[a + 1], s)
  gap = way.length()
  Contact { a, b, s, t, normal: way / max(gap, 0.001), gap, thickness }
}

fn Contact.is_squeezed(self) -> Bool { @gap < full_thickness - 1.0 }

// Under strain, `places` may have one link partway through the other. The shortest way apart would
// then take it right through, so it's sent back the way that it came.
pub fn Contact.push_apart(self, edit places: List<Vector>) {
  now = between(places, @a, @b, @thickness)
  is_strained = @is_squeezed() or now.normal.dot(@normal) < 0.5
  if is_strained { @push_along_normal(edit places) } else { now.push_along_normal(edit places) }
}

fn Contact.push_along_normal(self, edit places: List<Vector>) {
  (a, b, s, t) = (@a, @b, @s, @t)
  gap = (places[b].mix(places[b + 1], t) - places[a].mix(places[a + 1], s)).dot(@normal)
  if gap >= @thickness { return }

  leverage = (1.0 - s) * (1.0 - s) + s * s + (1.0 - t) * (1.0 - t) + t * t
  push = @normal * ((@thickness - gap) / leverage)
  places[a] -= push * (1.0 - s)
  places[a + 1] -= push * s
  places[b] += push * (1.0 - t)
  places[b + 1] += push * t
}

// Keeps the whole of each squeezed link on its own side of the other.
pub fn protect_cores(contacts: [Contact], edit places: List<Vector>) {
  squeezed = contacts.filter(it => it.is_squeezed())
  for _ in 0..core_rounds {
    for contact in squeezed { contact.separate_cores(edit places) }
  }
}

fn Contact.separate_cores(self, edit places: List<Vector>) {
  least = min(@gap + recovery, core_thickness)
  for low in @a..=@a + 1 {
    for high in @b..=@b + 1 { separate(edit places, low, high, @normal, least) }
  }
}

// A loop that reaches a hand pushes on it, and is pushed back.
pub fn push_on_hands(before: [Vector], edit places: List<Vector>) {
  last = places.size - 1
  onward = vec3(1.0.copysign(before[last].x - before[0].x), 0, 0)
  for bead in 1..last {
    x = places[bead].x
    if min((x - places[0].x) * onward.x, (places[last].x - x) * onward.x) >= hand_width { continue }
    for (low, high) in [(0, bead), (bead, last)] {
      least = min((before[high] - before[low]).dot(onward) + recovery, hand_width)
      separate(edit places, low, high, onward, least)
    }
  }
}

// Moves two beads equally, until `high` is at least so far beyond `low` in a direction.
fn separate(edit places: List<Vector>, low: Int, high: Int, direction: Vector, least: F64) {
  shortfall = least - (places[high] - places[low]).dot(direction)
  if shortfall <= 0.0 { return }
  places[low] -= direction * (shortfall / 2.0)
  places[high] += direction * (shortfall / 2.0)
}
