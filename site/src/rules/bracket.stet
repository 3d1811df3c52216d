// The Jones polynomial of a crossing list, by Kauffman's bracket.
//
// A crossing can be cut and rejoined in two ways, with the cord's flow or against it. Doing that to
// them all leaves only loops, and the polynomial is a sum over every such choice. Sixty crossings
// have far too many choices to try, so they're cut one at a time, and the choices that have joined
// up the same loose ends are added together and carried on as one.
import ./diagram { Hand, Pass }
import ./polynomial { Polynomial }

// The passes divide the cord into stretches. Each has the number of the pass that it leads to, and
// the two tails are one.
data Strand { arriving: Int, leaving: Int }
data Crossing { over: Strand, under: Strand, hand: Hand }

// The stretches that have been cut at just one end, in order, each paired with the one that it has
// been joined up to.
type LooseEnds = List<(Int, Int)>

// Until the end, the sums' powers are of the square root of t.
type Sums = Map<LooseEnds, Polynomial>

pub fn jones(passes: [Pass], hands: [Hand]) -> Polynomial {
  require passes.size == 2 * hands.size

  crossings = List.filled_by(hands.size, i => Crossing {
    over: strand_at(passes, Pass { crossing: i + 1, is_over: true }),
    under: strand_at(passes, Pass { crossing: i + 1, is_over: false }),
    hand: hands[i],
  })

  var sums: Sums = Map()
  sums[[]] = Polynomial { lowest: 0, coefficients: [1] }
  for step, next in cutting_order(crossings) {
    sums = after_cutting(sums, crossings[next], step == crossings.size - 1)
  }

  in_whole_powers(sums.get([]) else panic("the last cut leaves no loose ends"))
}

fn strand_at(passes: [Pass], pass: Pass) -> Strand {
  place = passes.find(pass) else panic("every crossing has two passes")
  Strand { arriving: place, leaving: (place + 1) % passes.size }
}

// A cut with the flow multiplies a term by -√t, and one against it by -t, or at a − crossing by one
// over those.
fn after_cutting(sums: Sums, crossing: Crossing, is_last: Bool) -> Sums {
  (over, under) = (crossing.over, crossing.under)
  cuts = [
    (1, [(over.arriving, under.leaving), (under.arriving, over.leaving)]),
    (2, [(over.arriving, under.arriving), (over.leaving, under.leaving)]),
  ]

  var next: Sums = Map()
  for before, sum in sums {
    for (power, joins) in cuts {
      // The loop that's closed last of all doesn't count.
      var ends = copy before, loops = if is_last { -1 } else { 0 }
      for (a, b) in joins {
        if join(edit ends, a, b) { loops += 1 }
      }

      ends.sort()
      edit total = next.get_or_insert(ends, Polynomial { lowest: 0, coefficients: [] })
      for (times, shift) in loop_factors[loops] {
        total.add(sum, -times, shift + power * crossing.hand.sign)
      }
    }
  }

  next
}

// Each loop multiplies a term by -√t - 1/√t. These are the coefficients and powers for none, one
// and two.
const loop_factors: List<List<(Int, Int)>> = [
  [(1, 0)],
  [(-1, -1), (-1, 1)],
  [(1, -2), (2, 0), (1, 2)],
]

// Joins two stretches, and returns true if that closes a loop.
fn join(edit ends: LooseEnds, a: Int, b: Int) -> Bool {
  beyond_a = take_far_end(edit ends, a)
  if beyond_a == b { return true }
  beyond_b = take_far_end(edit ends, b)
  ends.push((min(beyond_a, beyond_b), max(beyond_a, beyond_b)))
  false
}

// A stretch that hasn't been joined to anything is its own far end.
fn take_far_end(edit ends: LooseEnds, stretch: Int) -> Int {
  at = ends.find_where(((a, b)) => a == stretch or b == stretch) else return stretch
  (one, other) = ends.swap_remove(at)
  if one == stretch { other } else { one }
}

fn in_whole_powers(sum: Polynomial) -> Polynomial {
  first = sum.coefficients.find_where(it => it != 0) else panic("no knot's polynomial is zero")
  last = sum.coefficients.find_last_where(it => it != 0) else first
  Polynomial {
    lowest: (sum.lowest + first) / 2,
    coefficients: List.filled_by((last - first) / 2 + 1, i => sum.coefficients[first + 2 * i]),
  }
}

// Any order gives the same answer, but each pair of loose ends multiplies the work by about three.
// So this tries starting from every crossing, and keeps the order that looks cheapest.
fn cutting_order(crossings: [Crossing]) -> List<Int> {
  neighbors = neighbors_of(crossings)
  plans = List.filled_by(crossings.size, start => plan_from(start, neighbors))
  plans.min_by(it => it.work)?.order else []
}

// For each crossing, the others that its stretches lead to.
fn neighbors_of(crossings: [Crossing]) -> List<List<Int>> {
  var met = List.filled(2 * crossings.size, 0)
  for i, it in crossings { (met[it.over.arriving], met[it.under.arriving]) = (i, i) }

  var neighbors = List.filled(crossings.size, List<Int>())
  for stretch, to in met {
    from = met[(stretch - 1).floor_mod(met.size)]
    if from == to { continue }
    neighbors[from].push(to)
    neighbors[to].push(from)
  }

  neighbors
}

data Plan { order: List<Int>, work: F64 }

// Always goes on to a neighboring crossing that adds the fewest loose ends.
fn plan_from(start: Int, neighbors: [List<Int>]) -> Plan {
  var plan = Plan { order: [], work: 0.0 }, loose_ends = 0, waiting: List<Int> = [start]
  var added = neighbors.map(it => it.size), is_met = List.filled(neighbors.size, false)
  is_met[start] = true
  while waiting.min_by(it => added[it]) is some(best) {
    next = copy best
    waiting.retain(it => it != next)
    plan.order.push(next)
    loose_ends += added[next]
    plan.work += 3.0.pow(F64(loose_ends) / 2.0)
    for neighbor in neighbors[next] {
      added[neighbor] -= 2
      if not is_met[neighbor] { waiting.push(neighbor) }
      is_met[neighbor] = true
    }
  }

  plan
}
