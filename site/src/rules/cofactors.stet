// The textbook definition of a determinant, and the facts about it that matrix.stet relies on.
// Nothing here is ever run.
import big { Integer }

pub type Row = List<Integer>

pub spec fn entry(row: Row, column: Int) -> Int {
  if 0 <= column < row.size { row[column].value() } else { 0 }
}

// The determinant of the square whose left edge is `column`, by cofactors down that edge.
pub spec fn expansion(rows: [Row], column: Int) -> Int {
  if rows.is_empty() { 1 } else { terms(rows, column, rows.size) }
}

// The sum of the expansion's first `count` terms.
spec fn terms(rows: [Row], column: Int, count: Int) -> Int {
  require 0 <= count <= rows.size
  decreases (rows.size, count)

  if count == 0 { return 0 }
  at = count - 1
  minor = if rows.size == 1 { 1 } else { terms(without(rows, at), column + 1, rows.size - 1) }
  terms(rows, column, at) + signed(at, entry(rows[at], column) * minor)
}

spec fn signed(at: Int, term: Int) -> Int {
  if at % 2 == 0 { term } else { -term }
}

spec fn without(rows: [Row], at: Int) -> [Row] {
  require 0 <= at < rows.size
  claim result.size == rows.size - 1
  claim every i in 0..result.size {
    result[i] == rows[if i < at { i } else { i + 1 }]
  }

  rows[..at] + rows[at + 1..]
}

// `mixed` is `times` of `lower`, less `upper`.
pub spec fn is_mix(mixed: Row, times: Int, lower: Row, upper: Row) -> Bool {
  mixed.size == lower.size and mixed.size == upper.size and every i in 0..mixed.size {
    mixed[i].value() == times * lower[i].value() - upper[i].value()
  }
}

spec fn differ_only_at(a: [Row], b: [Row], at: Int) -> Bool {
  a.size == b.size and every i in 0..a.size { i == at or a[i] == b[i] }
}

// The row below `at` has moved up to it, and left a mix of the two in its own place.
pub spec fn is_exchange(before: [Row], after: [Row], at: Int, times: Int) -> Bool {
  0 <= at < before.size - 1
    and after.size == before.size
    and after[at] == before[at + 1]
    and is_mix(after[at + 1], times, before[at + 1], before[at])
    and every i in 0..before.size { i == at or i == at + 1 or after[i] == before[i] }
}

// A determinant is linear in each of its rows.
proof fn is_linear(
  mixed: [Row],
  lower: [Row],
  upper: [Row],
  at: Int,
  times: Int,
  column: Int,
  count: Int,
) {
  require 0 <= at < mixed.size and 0 <= count <= mixed.size
  require differ_only_at(mixed, lower, at) and differ_only_at(mixed, upper, at)
  require is_mix(mixed[at], times, lower[at], upper[at])
  decreases (mixed.size, count)
  claim terms(mixed, column, count)
    == times * terms(lower, column, count) - terms(upper, column, count)

  if count == 0 { return }
  last = count - 1
  is_linear(mixed, lower, upper, at, times, column, last)
  (m, l, u) = (without(mixed, last), without(lower, last), without(upper, last))
  if last == at {
    prove m == l and m == u
  } else {
    is_linear(m, l, u, if last < at { at - 1 } else { at }, times, column + 1, m.size)
  }
}

// An exchange changes the terms of its own two rows, but not their sum.
proof fn exchanged_terms_cancel(before: [Row], after: [Row], at: Int, times: Int, column: Int) {
  require is_exchange(before, after, at, times)
  claim terms(after, column, at + 2) - terms(after, column, at)
    == terms(before, column, at + 2) - terms(before, column, at)

  (mixed, lower, upper) = (without(after, at), without(before, at), without(before, at + 1))
  prove without(after, at + 1) == lower
  is_linear(mixed, lower, upper, at, times, column + 1, mixed.size)
  (a, b) = (entry(before[at], column), entry(before[at + 1], column))
  prove entry(after[at + 1], column) == times * b - a
  (m, l, u) =
    (expansion(mixed, column + 1), expansion(lower, column + 1), expansion(upper, column + 1))
  prove b * m - entry(after[at + 1], column) * l == a * l - b * u
  prove terms(before, column, at + 2) - terms(before, column, at) == signed(at, a * l - b * u)
}

proof fn exchange_keeps_terms(
  before: [Row],
  after: [Row],
  at: Int,
  times: Int,
  column: Int,
  count: Int,
) {
  require is_exchange(before, after, at, times)
  require 0 <= count <= before.size and count != at + 1
  decreases (before.size, count)
  claim terms(after, column, count) == terms(before, column, count)

  if count == 0 { return }
  (last, size) = (count - 1, before.size - 1)
  if last == at + 1 {
    exchange_keeps_terms(before, after, at, times, column, at)
    exchanged_terms_cancel(before, after, at, times, column)
  } else {
    exchange_keeps_terms(before, after, at, times, column, last)
    moved = if last < at { at - 1 } else { at }
    exchange_keeps_terms(
      without(before, last),
      without(after, last),
      moved,
      times,
      column + 1,
      size,
    )
  }
}

pub proof fn exchange_keeps_determinant(
  before: [Row],
  after: [Row],
  at: Int,
  times: Int,
  column: Int,
) {
  require is_exchange(before, after, at, times)
  claim expansion(after, column) == expansion(before, column)

  exchange_keeps_terms(before, after, at, times, column, before.size)
}

// If a column has only zeros below its top, only the first term is left.
pub proof fn cleared_column(rows: [Row], column: Int, count: Int) {
  require 1 <= count <= rows.size
  require every i in 1..rows.size { entry(rows[i], column) == 0 }
  decreases count
  claim terms(rows, column, count) == entry(rows[0], column) * expansion(rows[1..], column + 1)

  if count > 1 { cleared_column(rows, column, count - 1) }
}
