// Every knot that can be drawn with seven crossings or fewer. A knot and its mirror image count as
// one. `twists` is Conway's notation, with a list for each knot that's tied in the cord.
import big { Integer }

pub table Knot       | title: Str         | symbol: Str | determinant: Int | twists: List<List<Int>> {
  unknot             | "No knot"          | "0₁"        | 1                | []
  overhand           | "Overhand"         | "3₁"        | 3                | [[3]]
  figure_eight       | "Figure-eight"     | "4₁"        | 5                | [[2, 2]]
  double_overhand    | "Double overhand"  | "5₁"        | 5                | [[5]]
  three_twist        | "Three-twist"      | "5₂"        | 7                | [[3, 2]]
  stevedore          | "Stevedore"        | "6₁"        | 9                | [[4, 2]]
  miller             | "Miller Institute" | "6₂"        | 11               | [[3, 1, 2]]
  six_three          | "Six-three"        | "6₃"        | 13               | [[2, 1, 1, 2]]
  granny             | "Granny"           | "3₁#3₁"     | 9                | [[3], [3]]
  reef               | "Reef"             | "3₁#3₁*"    | 9                | [[3], [-3]]
  triple_overhand    | "Triple overhand"  | "7₁"        | 7                | [[7]]
  five_twist         | "Five-twist"       | "7₂"        | 11               | [[5, 2]]
  seven_three        | "Seven-three"      | "7₃"        | 13               | [[4, 3]]
  endless            | "Endless knot"     | "7₄"        | 15               | [[3, 1, 3]]
  seven_five         | "Seven-five"       | "7₅"        | 17               | [[3, 2, 2]]
  seven_six          | "Seven-six"        | "7₆"        | 19               | [[2, 2, 1, 2]]
  seven_seven        | "Seven-seven"      | "7₇"        | 21               | [[2, 1, 1, 1, 2]]
  overhand_and_eight | "Overhand + eight" | "3₁#4₁"     | 15               | [[3], [2, 2]]
}

// A determinant can rule a knot out, but never in, so there's no function that gives just one name.
pub fn possible_matches(determinant: Integer) -> List<Knot> {
  claim every knot: Knot {
    result.has(knot) == (knot.determinant == determinant.value())
  }

  // A tangle that's beyond the table is never given the nearest name.
  claim if determinant.value() > 21 { result.is_empty() }

  number = determinant.to_int() else return []
  Knot.all.filter(knot => knot.determinant == number)
}

test "all the knots that share a number are offered, and no others" {
  expect possible_matches(Integer.from_int(9)) == [:stevedore, :granny, :reef]
  expect possible_matches(Integer.from_int(23)).is_empty()
  expect possible_matches(Integer.from_int(2).pow(64).add_int(3)).is_empty()
}
