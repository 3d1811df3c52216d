import ../motion/specimens
import ./chart { determinant_of, polynomial_of }
import ./cord { Cord }
import ./crossings
import ./jones_model
import ./samples

fn crossing_count(cord: Cord) -> Int { crossings.record(cord).size / 2 }

test "a small scribble has the polynomial that trying every choice gives" (seed: Int) {
  set_time_limit(2m)
  var corners = 11
  while crossing_count(samples.scribble(seed, corners)) > 10 { corners -= 1 }
  cord = samples.scribble(seed, corners)
  expected = jones_model.polynomial_of(cord)
  expect polynomial_of(cord)
    == Polynomial { lowest: expected.lowest, coefficients: expected.coefficients }
}

// Jones's own formula, which is t^((p-1)(q-1)/2) (1 - t^(p+1) - t^(q+1) + t^(p+q)) / (1 - t^2).
fn torus_formula(p: Int, q: Int) -> Polynomial {
  var terms = List.filled(p + q - 1, 0)
  terms[0] += 1
  for power in [p + 1, q + 1] {
    if power < terms.size { terms[power] -= 1 }
  }

  for power in 2..terms.size { terms[power] += terms[power - 2] }
  Polynomial { lowest: (p - 1) * (q - 1) / 2, coefficients: terms }
}

test "a torus knot has its published polynomial, up to the limit of 60 crossings" {
  (p, q) = each((2, 3), (2, 9), (3, 5), (4, 19), (6, 11), (7, 10), (9, 7))
  cord = samples.torus(p, q)
  expect crossing_count(cord) == (p - 1) * q
  expect polynomial_of(cord) == torus_formula(p, q)
  expect polynomial_of(samples.mirrored(cord)) == torus_formula(p, q).mirrored()
}

test "a big scribble has one polynomial from every side, which agrees with its determinant" (
  seed: Int,
) {
  set_time_limit(2m)
  cord = samples.scribble(seed, 22)
  views = [cord, samples.rolled(cord, 1.0), samples.through(cord.places().reversed())]
  expect views.map(it => polynomial_of(it) is none) == views.map(it => crossing_count(it) > 60)
  found = views.filter_map(polynomial_of)
  for polynomial in found {
    expect polynomial == found[0]
    expect_agreement(cord, polynomial)
  }
}

// Any knot's polynomial is 1 at t = 1, and gives its determinant at t = -1.
fn expect_agreement(cord: Cord, polynomial: Polynomial) {
  var at_minus_one = 0
  for coefficient in polynomial.coefficients { at_minus_one = coefficient - at_minus_one }
  expect polynomial.coefficients.sum() == 1 and determinant_of(cord).to_int() == at_minus_one.abs()
}

test "a plait of 60 crossings has huge coefficients, and they're exact" {
  cord = specimens.plaited([[2] + List.filled(56, 1) + [2]])
  polynomial = polynomial_of(cord) else panic("it has over 60 crossings")
  expect polynomial.coefficients.size == 61 and polynomial.coefficients.any(it => it > 1 << 36)
  expect_agreement(cord, polynomial)
}
