import ../rules/chart
import ../rules/crossings
import ../rules/diagram
import ../rules/jones_model { Polynomial }
import ../rules/knots
import ../rules/samples

// The table's numbers are the published ones, so this tries the whole way from beads to an answer.
test "each specimen has the determinant that the table gives it" {
  for knot in Knot.all {
    passes = crossings.record(tie(knot)).map(it => it.pass)
    expect (knot, diagram.determinant(passes).to_int()) == (knot, some(knot.determinant))
  }
}

test "each specimen shows the fewest crossings that its knot can have" {
  expect Knot.all.map(knot => crossings.record(tie(knot)).size / 2)
    == [0, 3, 4, 5, 5, 6, 6, 6, 6, 6, 7, 7, 7, 7, 7, 7, 7, 7]
}

// Each knot's Jones polynomial, or its mirror image's, as its lowest power and its coefficients.
// These are the standard values for Rolfsen's table, and their products for two knots in a row.
const published: List<(Text, Int, List<Int>)> = [
  ("No knot 0₁", 0, [1]),
  ("Overhand 3₁", 1, [1, 0, 1, -1]),
  ("Figure-eight 4₁", -2, [1, -1, 1, -1, 1]),
  ("Double overhand 5₁", 2, [1, 0, 1, -1, 1, -1]),
  ("Three-twist 5₂", 1, [1, -1, 2, -1, 1, -1]),
  ("Stevedore 6₁", -2, [1, -1, 2, -2, 1, -1, 1]),
  ("Miller Institute 6₂", -1, [1, -1, 2, -2, 2, -2, 1]),
  ("Six-three 6₃", -3, [-1, 2, -2, 3, -2, 2, -1]),
  ("Granny 3₁#3₁", 2, [1, 0, 2, -2, 1, -2, 1]),
  ("Reef 3₁#3₁*", -3, [-1, 1, -1, 3, -1, 1, -1]),
  ("Triple overhand 7₁", 3, [1, 0, 1, -1, 1, -1, 1, -1]),
  ("Five-twist 7₂", 1, [1, -1, 2, -2, 2, -1, 1, -1]),
  ("Seven-three 7₃", 2, [1, -1, 2, -2, 3, -2, 1, -1]),
  ("Endless knot 7₄", 1, [1, -2, 3, -2, 3, -2, 1, -1]),
  ("Seven-five 7₅", 2, [1, -1, 3, -3, 3, -3, 2, -1]),
  ("Seven-six 7₆", -1, [1, -2, 3, -3, 4, -3, 2, -1]),
  ("Seven-seven 7₇", -3, [-1, 3, -3, 4, -4, 3, -2, 1]),
  ("Overhand + eight 3₁#4₁", -1, [1, -1, 2, -3, 3, -2, 2, -1]),
]

fn names_of(cord: Cord) -> List<Text> {
  found = jones_model.polynomial_of(cord)
  published
    .filter(((_, lowest, coefficients)) => [found, found.mirrored()].has(Polynomial {
      lowest,
      coefficients,
    }))
    .map(it => it.0)
}

test "each specimen is the knot on its label, and not just one with the same number" {
  expect Knot.all.map(knot => "{knot.title} {knot.symbol}") == published.map(it => it.0)
  for knot in Knot.all { expect names_of(tie(knot)) == ["{knot.title} {knot.symbol}"] }
}

test "each specimen leaves just its own name, in either mirror image and from any side" {
  set_time_limit(2m)
  knot = each(Knot.all)
  for cord in [tie(knot), samples.mirrored(tie(knot))] {
    for turn in 0..12 {
      turned = samples.rolled(cord, F64(turn) / 2.0)
      verdict = knots.verdict_on(chart.determinant_of(turned), chart.polynomial_of(turned))
      expect verdict == :possible(knot)
    }
  }
}
