import ../motion/specimens
import ./display { Display }
import ./knots { Knot }
import ./samples

test "knots that share a number have their own pegs, and each holds its latest" {
  var board = Collection {}
  for knot in [Knot.figure_eight, :overhand, :double_overhand] { board.hang(specimens.tie(knot)) }
  latest = samples.mirrored(specimens.tie(:double_overhand))
  board.hang(latest)
  panels = Display(board).panels()
  expect panels.map(it => it.number) == [1, 3, 5, 7, 9, 11, 13, 15, 17, 19, 21]
  expect panels.map(it => it.pegs.map(peg => peg.times))
    == [[0], [1], [1, 2], [0, 0], [0, 0, 0], [0, 0], [0, 0], [0, 0], [0], [0], [0]]
  expect panels[2].pegs.map(it => it.find?.cord.beads)
    == [some(specimens.tie(:figure_eight).beads), some(latest.beads)]
  expect Display(board).unnamed().is_empty()
}

test "tangles beyond the table go on no panel, and are listed in order" {
  var board = Collection {}
  board.hang(specimens.plaited([[3], [3], [3]]))
  board.hang(specimens.plaited([[5], [5]]))
  expect Display(board).panels().all(it => it.pegs.all(peg => peg.find is none))
  expect Display(board).unnamed().map(it => "{it.determinant}") == ["25", "27"]
}

fn tally(board: Collection) -> Int { Display(board).finds.sum(it => it.times) }

test "whatever was saved, each cord on show counts, and a pull adds one" (
  saved: [(Bool, i8); 2],
  is_knotted: Bool,
) {
  set_time_limit(2m)
  cords = [specimens.tie(:unknot), specimens.tie(:overhand)]
  var board = Collection {}
  for peg, (has_knot, times) in saved {
    determinant = determinant_of(cords[peg])
    board.finds.push(Find { determinant, times, beads: cords[Int(has_knot)].beads })
  }

  before = tally(board)
  expect before >= Display(board).finds.size
  board.hang(cords[Int(is_knotted)])
  expect tally(board) == before + 1
}
