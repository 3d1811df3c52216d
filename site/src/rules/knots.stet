// Every knot that can be drawn with seven crossings or fewer. A knot and its mirror image count as
// one. `twists` is Conway's notation, with a list for each knot that's tied in the cord.
import big { Integer }
import ./polynomial { Polynomial }

pub table Knot       | title: Str         | symbol: Str | determinant: Int | twists: List<List<Int>> {
  unknot             | "No knot"          | "0₁"        | 1                | []
  overhand           | "Overhand"         | "3₁"        | 3                | [[3]]
  figure_eight       | "Figure-eight"     | "4₁"        | 5                | [[2, 2]]
  double_overhand    | "Double overhand"  | "5₁"        | 5                | [[5]]
  three_twist        | "Three-twist"      | "5₂"        | 7                | [[3, 2]]
  stevedore          | "Stevedore"        | "6₁"        | 9                | [[4, 2]]
  miller             | "Miller Institute" | "6₂"        | 11               | [[3, 1, 2]]
  six_three          | "Six-three"        | "6₃"        | 13               | [[2, 1, 1, 2]]
  granny             | "Granny"           | "3₁#3₁"     | 9                | [[3], [3]]
  reef               | "Reef"             | "3₁#3₁*"    | 9                | [[3], [-3]]
  triple_overhand    | "Triple overhand"  | "7₁"        | 7                | [[7]]
  five_twist         | "Five-twist"       | "7₂"        | 11               | [[5, 2]]
  seven_three        | "Seven-three"      | "7₃"        | 13               | [[4, 3]]
  endless            | "Endless knot"     | "7₄"        | 15               | [[3, 1, 3]]
  seven_five         | "Seven-five"       | "7₅"        | 17               | [[3, 2, 2]]
  seven_six          | "Seven-six"        | "7₆"        | 19               | [[2, 2, 1, 2]]
  seven_seven        | "Seven-seven"      | "7₇"        | 21               | [[2, 1, 1, 1, 2]]
  overhand_and_eight | "Overhand + eight" | "3₁#4₁"     | 15               | [[3], [2, 2]]
}

// The Jones polynomial of each knot, in one of its two mirror images.
table jones_of(knot: Knot) -> Polynomial {
  :unknot             => Polynomial { lowest: 0, coefficients: [1] }
  :overhand           => Polynomial { lowest: 1, coefficients: [1, 0, 1, -1] }
  :figure_eight       => Polynomial { lowest: -2, coefficients: [1, -1, 1, -1, 1] }
  :double_overhand    => Polynomial { lowest: 2, coefficients: [1, 0, 1, -1, 1, -1] }
  :three_twist        => Polynomial { lowest: 1, coefficients: [1, -1, 2, -1, 1, -1] }
  :stevedore          => Polynomial { lowest: -2, coefficients: [1, -1, 2, -2, 1, -1, 1] }
  :miller             => Polynomial { lowest: -1, coefficients: [1, -1, 2, -2, 2, -2, 1] }
  :six_three          => Polynomial { lowest: -3, coefficients: [-1, 2, -2, 3, -2, 2, -1] }
  :granny             => Polynomial { lowest: 2, coefficients: [1, 0, 2, -2, 1, -2, 1] }
  :reef               => Polynomial { lowest: -3, coefficients: [-1, 1, -1, 3, -1, 1, -1] }
  :triple_overhand    => Polynomial { lowest: 3, coefficients: [1, 0, 1, -1, 1, -1, 1, -1] }
  :five_twist         => Polynomial { lowest: 1, coefficients: [1, -1, 2, -2, 2, -1, 1, -1] }
  :seven_three        => Polynomial { lowest: 2, coefficients: [1, -1, 2, -2, 3, -2, 1, -1] }
  :endless            => Polynomial { lowest: 1, coefficients: [1, -2, 3, -2, 3, -2, 1, -1] }
  :seven_five         => Polynomial { lowest: 2, coefficients: [1, -1, 3, -3, 3, -3, 2, -1] }
  :seven_six          => Polynomial { lowest: -1, coefficients: [1, -2, 3, -3, 4, -3, 2, -1] }
  :seven_seven        => Polynomial { lowest: -3, coefficients: [-1, 3, -3, 4, -4, 3, -2, 1] }
  :overhand_and_eight => Polynomial { lowest: -1, coefficients: [1, -1, 2, -3, 3, -2, 2, -1] }
}

// A determinant can rule a knot out, but never in.
pub fn possible_matches(determinant: Integer) -> List<Knot> {
  claim every knot: Knot {
    result.has(knot) == (knot.determinant == determinant.value())
  }

  // A tangle that's beyond the table is never given the nearest name.
  claim if determinant.value() > 21 { result.is_empty() }

  number = determinant.to_int() else return []
  Knot.all.filter(knot => knot.determinant == number)
}

// `found` is a cord's polynomial, or none if it wasn't checked.
pub fn is_ruled_out(knot: Knot, found: Polynomial?) -> Bool {
  claim result
    == not (found is none or found == jones_of(knot) or found == jones_of(knot).mirrored())

  found is some(own) and own != jones_of(knot) and own != jones_of(knot).mirrored()
}

// What the two checks make of a cord. The logbook words it, and the board gives each its own peg.
pub type Verdict = possible(Knot) | all_ruled_out | not_checked | beyond_table

pub fn verdict_on(determinant: Integer, found: Polynomial?) -> Verdict {
  spec is_in_table = any knot: Knot { knot.determinant == determinant.value() }
  claim (result == :beyond_table) == not is_in_table
  claim (result == :not_checked) == (is_in_table and found is none)

  // A cord that passes both of a knot's checks is never given another name, or left without one.
  // Nor is there a name for one that doesn't.
  claim every knot: Knot {
    (result == :possible(knot))
      == (knot.determinant == determinant.value()
        and found is not none
        and not is_ruled_out(knot, found))
  }

  matches = possible_matches(determinant)
  if matches.is_empty() { return :beyond_table }
  if found is none { return :not_checked }
  left = matches.first_where(knot => not is_ruled_out(knot, found)) else return :all_ruled_out
  :possible(left)
}

test "all the knots that share a number are offered, and no others" {
  expect possible_matches(Integer.from_int(9)) == [:stevedore, :granny, :reef]
  expect possible_matches(Integer.from_int(23)).is_empty()
  expect possible_matches(Integer.from_int(2).pow(64).add_int(3)).is_empty()
}

test "a knot's polynomial, in either mirror image, rules out every other knot" {
  knot = each(Knot.all)
  for found in [jones_of(knot), jones_of(knot).mirrored()] {
    expect Knot.all.filter(it => not is_ruled_out(it, found)) == [knot]
  }
}
