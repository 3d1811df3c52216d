// The results that hang on the board. Each determinant has one peg, which holds its latest cord.
import big { Integer }
import json { Json }
import ./chart { determinant_of }
import ./cord { Cord }
import ./knots { Knot }
import ./space { Point }

pub data Find { determinant: Integer, times: Int, beads: List<Point> }
pub Find is Json

pub data Collection { finds: List<Find> = [] }
pub Collection is Json

pub fn Collection.hang(edit self, cord: Cord) {
  spec number = determinant_of(cord)
  claim any find in @finds { find.determinant == number and find.beads == cord.beads }
  claim @finds.sum(it => it.times) == (old @finds).sum(it => it.times) + 1

  // Hanging a cord never disturbs one that has another number.
  claim @finds.size >= (old @finds).size
  claim every i, find in old @finds { find.determinant == number or @finds[i] == find }

  determinant = determinant_of(cord)
  if @finds.find_where(it => it.determinant == determinant) is some(peg) {
    @finds[peg] = Find { determinant, times: @finds[peg].times + 1, beads: cord.beads }
  } else {
    @finds.push(Find { determinant, times: 1, beads: cord.beads })
  }
}

// One number's part of the board.
pub data Panel { key number: Int, matches: List<Knot>, find: Find? }

const table_numbers: List<Int> = Set.of(Knot.all.map(knot => knot.determinant)).keys().sorted()

pub fn Collection.panels(self) -> List<Panel> { table_numbers.map(number => @panel(number)) }

fn Collection.panel(self, number: Int) -> Panel {
  // A cord hangs beside all the knots that share its number, and no others.
  claim if result.find is some(find) {
    every knot: Knot {
      result.matches.has(knot) == (knot.determinant == find.determinant.value())
    }
  }

  determinant = Integer.from_int(number)
  find = copy @finds.first_where(it => it.determinant == determinant)
  Panel { number, matches: knots.possible_matches(determinant), find }
}

pub fn Collection.unnamed(self) -> List<Find> {
  claim is_permutation(
    result,
    @finds.filter(it => knots.possible_matches(it.determinant).is_empty()),
  )

  var found = @finds.filter(it => knots.possible_matches(it.determinant).is_empty())
  found.sort_with((a, b) => a.determinant.compare(b.determinant) < 0)
  found
}
