// Exact determinants, in whole numbers of any size.
import big { Integer }
import ./cofactors { Row, entry, expansion }

pub spec fn has_width(rows: [Row], width: Int) -> Bool {
  every row in rows { row.size == width }
}

pub fn determinant(take rows: List<Row>) -> Integer {
  proved require has_width(rows, rows.size)
  claim result.value() == expansion(old rows, 0)
  claim terminates
  claim never panics except ["deep recursion"]

  size = rows.size
  var product = Integer.from_int(1)
  for column in 0..size {
    invariant product.value() * expansion(rows, column) == expansion(old rows, 0)

    clear_column(edit rows, column, size)
    proof cofactors.cleared_column(rows, column, rows.size)
    top = rows.remove(0)
    product = product.mul(top[column])
  }

  product
}

// This is Euclid's algorithm on whole rows. The lowest row that isn't zero in this column climbs to
// the top, and leaves a remainder in each row that it passes, so no fraction ever arises.
fn clear_column(edit rows: List<Row>, column: Size, width: Size) {
  proved require column < width and has_width(rows, width)
  claim rows.size == (old rows).size and has_width(rows, width)
  claim expansion(rows, column) == expansion(old rows, column)
  claim every i in 1..rows.size { entry(rows[i], column) == 0 }
  claim terminates

  loop {
    // Each climb either clears a row, or leaves a smaller remainder in the row that it started
    // from.
    spec last = lowest_left(rows, column, rows.size)

    decreases (last + 1, if last < 0 { 0 } else { entry(rows[last], column).abs() })

    lowest = rows.find_last_where(row => not row[column].is_zero()) else return
    if lowest == 0 { return }
    climb(edit rows, lowest, column, width)
  }
}

// The last of the first `count` rows that isn't zero in this column, or else -1.
spec fn lowest_left(rows: [Row], column: Int, count: Int) -> Int {
  require 0 <= count <= rows.size
  claim -1 <= result < count and (result == -1 or entry(rows[result], column) != 0)
  claim every i in result + 1..count { entry(rows[i], column) == 0 }

  if count == 0 or entry(rows[count - 1], column) != 0 { return count - 1 }
  lowest_left(rows, column, count - 1)
}

fn climb(edit rows: List<Row>, from: Size, column: Size, width: Size) {
  proved require 0 < from < rows.size and column < width and has_width(rows, width)
  proved require entry(rows[from], column) != 0
  claim rows.size == (old rows).size and has_width(rows, width)
  claim expansion(rows, column) == expansion(old rows, column)
  claim entry(rows[from], column).abs() < entry((old rows)[from], column).abs()
  claim every i in from + 1..rows.size { rows[i] == (old rows)[i] }

  for at in reverse 0..from {
    invariant rows.size == (old rows).size and rows[at] == (old rows)[from]
    invariant at == from or entry(rows[from], column).abs() < entry(rows[at], column).abs()

    exchange(edit rows, at, column, width)
  }
}

fn exchange(edit rows: List<Row>, at: Size, column: Size, width: Size) {
  proved require at + 1 < rows.size and column < width and has_width(rows, width)
  claim rows.size == (old rows).size and has_width(rows, width)
  claim expansion(rows, column) == expansion(old rows, column)
  claim rows[at] == (old rows)[at + 1]
  claim entry(rows[at + 1], column).abs() < entry(rows[at], column).abs()
  claim every i in at + 2..rows.size { rows[i] == (old rows)[i] }

  division = rows[at][column].div_rem_truncated(rows[at + 1][column])
    else panic("the climbing row isn't zero in this column")
  rows[at] = mix(division.quotient, rows[at + 1], rows[at])
  rows.swap(at, at + 1)
  proof cofactors.exchange_keeps_determinant(old rows, rows, at, division.quotient.value(), column)
}

fn mix(times: Integer, lower: Row, upper: Row) -> Row {
  proved require lower.size == upper.size
  claim cofactors.is_mix(result, times.value(), lower, upper)

  List.filled_by(lower.size, i => times.mul(lower[i]).sub(upper[i]))
}
