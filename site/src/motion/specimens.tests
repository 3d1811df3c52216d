import ../rules/crossings
import ../rules/diagram

// The table's numbers are the published ones, so this tries the whole way from beads to an answer.
test "each specimen has the determinant that the table gives it" {
  for knot in Knot.all {
    passes = crossings.record(tie(knot)).map(it => it.pass)
    expect (knot, diagram.determinant(passes).to_int()) == (knot, some(knot.determinant))
  }
}

test "each specimen shows the fewest crossings that its knot can have" {
  expect Knot.all.map(knot => crossings.record(tie(knot)).size / 2)
    == [0, 3, 4, 5, 5, 6, 6, 6, 6, 6, 7, 7, 7, 7, 7, 7, 7, 7]
}
