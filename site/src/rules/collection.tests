import random
import ../motion/specimens
import ./display { Display }
import ./knots { Knot }
import ./samples

test "knots that share a number have their own pegs, and each holds its latest" {
  var board = Collection {}
  for knot in [Knot.figure_eight, :overhand, :double_overhand] { board.hang(specimens.tie(knot)) }
  latest = samples.mirrored(specimens.tie(:double_overhand))
  board.hang(latest)
  panels = Display(board).panels()
  expect panels.map(it => it.number) == [1, 3, 5, 7, 9, 11, 13, 15, 17, 19, 21]
  expect panels.map(it => it.pegs.map(peg => peg.times))
    == [[0], [1], [1, 2], [0, 0], [0, 0, 0], [0, 0], [0, 0], [0, 0], [0], [0], [0]]
  expect panels[2].pegs.map(it => it.hung?.cord.beads)
    == [some(specimens.tie(:figure_eight).beads), some(latest.beads)]
  expect Display(board).beyond_table().is_empty()
}

test "tangles beyond the table go on no panel, and are listed in order" {
  var board = Collection {}
  board.hang(specimens.plaited([[3], [3], [3]]))
  board.hang(specimens.plaited([[5], [5]]))
  expect Display(board).panels().all(it => it.pegs.all(peg => peg.hung is none))
  expect Display(board).beyond_table().map(it => "{it.determinant}") == ["25", "27"]
}

fn tally(board: Collection) -> Int { Display(board).cords.sum(it => it.times) }

test "whatever was saved, each cord on show counts, and a pull adds one" (
  saved: [(Bool, i8); 2],
  is_knotted: Bool,
) {
  set_time_limit(2m)
  cords = [specimens.tie(:unknot), specimens.tie(:overhand)]
  var board = Collection {}
  for peg, (has_knot, times) in saved {
    determinant = determinant_of(cords[peg])
    board.finds.push(Find { determinant, times, beads: cords[Int(has_knot)].beads })
  }

  before = tally(board)
  expect before >= Display(board).cords.size
  board.hang(cords[Int(is_knotted)])
  expect tally(board) == before + 1
}

// The cords on panel 9, each with its peg's place there.
fn nines() -> List<(Cord, Int)> {
  granny = specimens.tie(:granny)
  [
    (specimens.tie(:stevedore), 0),
    (granny, 1),
    (samples.mirrored(granny), 1),
    (specimens.tie(:reef), 2),
    (specimens.plaited([[9]]), 3),
    (samples.with_curls(granny, 55), 4),
  ]
}

test "whatever was saved and in any order, a cord takes just its own peg, and adds one to it" {
  set_time_limit(5m)
  (cords, nine) = (nines(), Integer.from_int(9))
  var rng = random.new(each(0..8)), board = Collection {}
  var pegs: List<(List<Point>?, Int)> = List.filled(5, (none, 0))

  // Some entries share a peg, and some are overhands that claim to be nines.
  for _ in 0..rng.below(8) {
    ((cord, peg), times) = (cords[rng.below(cords.size)], 1 + rng.below(9))
    if rng.chance(0.3) {
      board.finds.push(Find { determinant: nine, times, beads: specimens.tie(:overhand).beads })
    } else {
      board.finds.push(Find { determinant: nine, times, beads: cord.beads })
      if pegs[peg].1 == 0 { pegs[peg].0 = cord.beads }
      pegs[peg].1 += times
    }
  }

  for _ in 0..6 {
    (cord, peg) = cords[rng.below(cords.size)]
    board.hang(cord)
    pegs[peg] = (some(cord.beads), pegs[peg].1 + 1)
    shown = Display(board).panels()[4].pegs.map(it => (copy it.hung?.cord.beads, it.times))
    expect shown == pegs[..3] + pegs[3..].filter(it => it.1 > 0)
    expect tally(board) == pegs.sum(it => it.1)
  }
}

test "a mislabelled entry gives way to a peg's first cord, and no good one does" {
  var board = Collection {}
  board.hang(specimens.tie(:reef))
  board.finds.push(Find { ..board.finds[0], times: 40, beads: specimens.tie(:overhand).beads })
  board.hang(specimens.tie(:granny))
  expect board.finds.map(it => (it.beads, it.times))
    == [(specimens.tie(:reef).beads, 1), (specimens.tie(:granny).beads, 1)]
}
