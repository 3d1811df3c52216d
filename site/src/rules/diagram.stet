// A knot's crossing list, and the determinant that comes from it.
//
// Going under a crossing cuts the cord into arcs, which are numbered from 0 along it. Each crossing
// gives a row of a matrix, with 2 for the arc that goes over, and -1 for each of the two that end
// under it. One row and one column are struck out, and the size of what's left is the answer.
import big { Integer }
import ./cofactors { Row }
import ./matrix

// One of the two times that the cord goes through a crossing. Crossings are numbered from 1.
pub data Pass { crossing: Int, is_over: Bool }

// With both strands followed toward the earbud, a crossing is + if the lower passes from the
// upper's right to its left.
pub table Hand | sign: Int | symbol: Str {
  plus         | 1         | "+"
  minus        | -1        | "−"
}

// Each crossing is listed once over and once under, which leaves no room for anything else.
pub spec fn is_paired(passes: [Pass]) -> Bool {
  passes.size % 2 == 0
    and every crossing in 1..passes.size / 2 + 1 { has_both_passes(passes, crossing) }
}

pub spec fn has_both_passes(passes: [Pass], crossing: Int) -> Bool {
  (any pass in passes { pass.crossing == crossing and pass.is_over })
    and any pass in passes { pass.crossing == crossing and not pass.is_over }
}

pub proof fn pairs_fill_the_list(passes: [Pass], count: Size) {
  require passes.all_distinct(pass => pass) and every pass in passes { 1 <= pass.crossing <= count }
  require every crossing in 1..count + 1 { has_both_passes(passes, crossing) }
  claim is_paired(passes)

  pigeonhole_in_range(passes, slot, 0, 2 * count)
  prove every at in 0..2 * count { passes.map(slot).has(at) } by {
    prove has_both_passes(passes, at / 2 + 1)
  }

  pigeonhole(range_list(0, 2 * count), at => at, passes.map(slot))
}

spec fn slot(pass: Pass) -> Int { 2 * (pass.crossing - 1) + Int(pass.is_over) }

// Counts the arcs that have ended before a place in the list, which is the number of the arc there.
spec fn arc_at(passes: [Pass], place: Int) -> Int {
  require 0 <= place <= passes.size

  passes[..place].count(pass => not pass.is_over)
}

// What the first `count` passes put in a crossing's row, in an arc's column.
spec fn weight(passes: [Pass], count: Int, crossing: Int, arc: Int) -> Int {
  require 0 <= count <= passes.size

  if count == 0 { return 0 }
  pass = passes[count - 1]
  arrives = if arc_at(passes, count - 1) == arc { 1 } else { 0 }
  leaves = if arc_at(passes, count) == arc { 1 } else { 0 }
  share = if pass.is_over { arrives + leaves } else { -arrives - leaves }
  weight(passes, count - 1, crossing, arc) + if pass.crossing == crossing { share } else { 0 }
}

fn cell(passes: [Pass], crossing: Int, arc: Int) -> Int {
  claim result == weight(passes, passes.size, crossing, arc)

  var total = 0, current = 0
  for place, pass in passes {
    invariant current == arc_at(passes, place) and total == weight(passes, place, crossing, arc)

    if pass.crossing == crossing {
      if pass.is_over and arc == current { total += 2 }
      if not pass.is_over and (arc == current or arc == current + 1) { total -= 1 }
    }

    if not pass.is_over { current += 1 }
  }

  total
}

// Joining the cord's ends makes its first and last arcs one. That's the column that's struck out,
// along with the last crossing's row.
pub fn knot_matrix(passes: [Pass]) -> List<Row> {
  claim result.size == max(passes.size / 2 - 1, 0) and matrix.has_width(result, result.size)
  claim every i, row in result {
    every j, number in row { number.value() == weight(passes, passes.size, i + 1, j + 1) }
  }

  size = max(passes.size / 2 - 1, 0)
  List.filled_by(size, i => List.filled_by(size, j => Integer.from_int(cell(passes, i + 1, j + 1))))
}

// The matrix before anything is struck out, for people to read.
pub fn full_matrix(passes: [Pass]) -> List<List<Int>> {
  claim result.size == passes.size / 2 and every row in result { row.size == result.size }

  // Without its last row and its first column, it's the matrix whose determinant is taken.
  claim every i, row in knot_matrix(passes) {
    every j, number in row { result[i][j + 1] == number.value() }
  }

  // What's struck out follows the same rule as the rest, with the two tails as one arc.
  claim every i, row in result {
    every arc, number in row {
      number
        == weight(passes, passes.size, i + 1, arc)
          + if arc == 0 { weight(passes, passes.size, i + 1, row.size) } else { 0 }
    }
  }

  size = passes.size / 2
  List.filled_by(size, i => {
    var row = List.filled_by(size, arc => cell(passes, i + 1, arc))
    row[0] += cell(passes, i + 1, size)
    row
  })
}

pub fn determinant(passes: [Pass]) -> Integer {
  proved require is_paired(passes)
  claim result.value() == cofactors.expansion(knot_matrix(passes), 0).abs()
  claim terminates

  matrix.determinant(knot_matrix(passes)).abs()
}
