fn of(rows: [List<Int>]) -> Text {
  size = rows.size
  square = List.filled_by(size, i => List.filled_by(size, j => Integer.from_int(rows[i][j])))
  "{determinant(square)}"
}

test "small determinants are those worked out by hand" {
  expect of([]) == "1"
  expect of([[-7]]) == "-7"
  expect of([[0, 1], [1, 0]]) == "-1"
  expect of([[2, 4], [3, 6]]) == "0"
  expect of([[6, 1, 1], [4, -2, 5], [2, 8, 7]]) == "-306"
}

test "a determinant beyond 64 bits keeps its last digit" {
  large = 1_000_000_000_000_000
  expect of([[large, 1], [1, large]]) == "9".repeat(30)
}
