import ../motion/specimens
import ./space { Point }

fn find_of(number: Int, beads: [Point]) -> Find {
  Find { determinant: Integer.from_int(number), times: 1, beads }
}

test "a saved cord that doesn't bear out its number is left off, and the others stay" {
  overhand = specimens.tie(:overhand).beads
  wrong = each(
    find_of(3, specimens.plaited([[3], [3], [3]]).beads),
    find_of(27, overhand),
    find_of(1, []),
    // This touches itself.
    find_of(3, overhand + [overhand[5]]),
    // This has an end that isn't clear of the rest, so it isn't any one knot.
    find_of(3, [Point { ..overhand[2], y: overhand[2].y - 20_000 }] + overhand),
  )
  board = Display(Collection { finds: [wrong, find_of(3, overhand)] })
  expect board.cords.map(it => it.cord.beads) == [overhand]
  expect board.panels()[1].pegs[0].hung?.cord.beads == overhand and board.beyond_table().is_empty()
}

test "a cord that's already known lends nothing to another entry" {
  (reef, granny) = (specimens.tie(:reef).beads, specimens.tie(:granny).beads)
  known = Display(Collection { finds: List.filled(4, find_of(9, reef)) }).checked
  saved = Collection {
    finds: [
      find_of(9, granny),
      find_of(3, reef),
      Find { ..find_of(9, reef), times: 4 },
      find_of(9, reef),
    ],
  }

  expect Display(saved, known: known).cords.map(it => (it.verdict, it.times))
    == [(Verdict.possible(:granny), 1), (Verdict.possible(:reef), 4), (Verdict.possible(:reef), 1)]
}
