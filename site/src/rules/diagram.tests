// Reads a Gauss code, in which a negative number is a pass under that crossing.
fn passes_of(code: [Int]) -> List<Pass> {
  code.map(number => Pass { crossing: number.abs(), is_over: number > 0 })
}

fn of(code: [Int]) -> Text { "{determinant(passes_of(code))}" }

const trefoil: List<Int> = [1, -2, 3, -1, 2, -3]

test "a straight cord, a curl and a loop laid over the cord all give 1" {
  expect of([]) == "1"
  expect of([1, -1]) == "1"
  expect of([1, 2, -2, -1]) == "1"
}

test "knots give their published determinants" {
  expect of(trefoil) == "3"
  expect of([1, -4, 3, -1, 2, -3, 4, -2]) == "5"
  expect of([-1, 5, -2, 1, -3, 4, -5, 2, -4, 3]) == "7"
}

test "changing one crossing unties a trefoil" { expect of([-1, -2, 3, 1, 2, -3]) == "1" }

test "a trefoil's matrix is the one worked out by hand" {
  expect knot_matrix(passes_of(trefoil)).map(row => "{row[0]} {row[1]}") == ["-1 -1", "-1 2"]
}

test "a curl anywhere in a knot changes nothing" {
  (at, curl) = (each(0..7), each(4, -4))
  expect of(trefoil[..at] + [curl, -curl] + trefoil[at..]) == "3"
}

test "twenty trefoils in a row give 3 to the 20th" {
  var code = List<Int>()
  for i in 0..20 {
    code.extend(trefoil.map(n => if n > 0 { n + 3 * i } else { n - 3 * i }))
  }

  expect of(code) == "3486784401"
}
