// The slow, plain model of the Jones polynomial, which tests compare the real one with. It shares
// nothing with bracket.stet, and works out its own hands.
import vectors { vec3 }
import ./cord { Cord }
import ./crossings { Sighting }

// The coefficients go up from the lowest power.
pub data Polynomial { lowest: Int, coefficients: List<Int> }

pub fn Polynomial.mirrored(self) -> Polynomial {
  Polynomial { lowest: 1 - @lowest - @coefficients.size, coefficients: @coefficients.reversed() }
}

// A crossing's two places in the list, and whether it's right-handed (1) or left-handed (-1).
data Crossing { over: Int, under: Int, hand: Int }

fn crossings_of(cord: Cord) -> List<Crossing> {
  (sightings, places) = (crossings.record(cord), cord.places())
  headings = sightings.map(it => {
    link = it.along.to_int_clamped(0, places.size - 2)
    places[link + 1] - places[link]
  })

  List.filled_by(sightings.size / 2, i => {
    (over, under) = (place_of(sightings, i + 1, true), place_of(sightings, i + 1, false))

    // y points down the canvas, so a strand that runs along x has -y on its left.
    leftward = vec3(headings[over].y, -headings[over].x, 0)
    Crossing { over, under, hand: if headings[under].dot(leftward) > 0.0 { 1 } else { -1 } }
  })
}

fn place_of(sightings: [Sighting], crossing: Int, is_over: Bool) -> Int {
  sightings.find_where(it => it.pass.crossing == crossing and it.pass.is_over == is_over)
    else panic("every crossing has two passes")
}

// This is Kauffman's sum, over all the ways to cut each crossing and rejoin it with the cord's flow
// or against it. Its powers are of his variable A, and the polynomial's variable is A to the -4th.
pub fn polynomial_of(cord: Cord) -> Polynomial {
  found = crossings_of(cord)
  var sum = Map<Int, Int>()
  for choices in 0..1 << found.size {
    follows_flow = List.filled_by(found.size, i => (choices >> i) & 1 == 0)
    var power = 0
    for i, crossing in found {
      power -= crossing.hand * if follows_flow[i] { 2 } else { 4 }
    }

    var terms: List<(Int, Int)> = [(power, if found.size % 2 == 0 { 1 } else { -1 })]
    for _ in 1..count_loops(found, follows_flow) {
      terms = terms.flat_map(((at, sign)) => [(at - 2, -sign), (at + 2, -sign)])
    }

    for (at, sign) in terms { sum.get_or_insert(-at / 4, 0) += sign }
  }

  sum.retain((_, coefficient) => coefficient != 0)
  powers = sum.keys().sorted()
  size = powers[powers.size - 1] - powers[0] + 1
  Polynomial {
    lowest: powers[0],
    coefficients: List.filled_by(size, i => sum.get(powers[0] + i) else 0),
  }
}

// Stretch i of the cord arrives at pass i, and the next stretch leaves it.
fn count_loops(found: [Crossing], follows_flow: [Bool]) -> Int {
  var loop_of = List.filled_by(2 * found.size, stretch => stretch)
  for i, crossing in found {
    (a, b) = (crossing.over, crossing.under)
    (after_a, after_b) = ((a + 1) % loop_of.size, (b + 1) % loop_of.size)
    joins = if follows_flow[i] {
      [(a, after_b), (b, after_a)]
    } else {
      [(a, b), (after_a, after_b)]
    }

    for (one, other) in joins {
      loop_of = loop_of.map(it => if it == loop_of[one] { loop_of[other] } else { it })
    }
  }

  Set.of(loop_of).size
}
