// What the board shows of a collection. Anything may have written to the browser's storage, so each
// cord's number is worked out again, and a cord that doesn't bear out its label is left off.
import big { Integer }
import ./chart { determinant_of }
import ./collection { Collection, Find }
import ./cord { Cord }
import ./knots { Knot }

// Nobody could pull this often, and the limit keeps the tally from overflowing.
const most_ties = 1_000_000_000

pub type TieCount = Int where 1 <= it <= most_ties

pub type HungCord {
  pub readonly cord: Cord,
  pub readonly determinant: Integer,
  pub readonly times: TieCount,
}
  claim @cord.is_held and @determinant == determinant_of(@cord)

pub fn confirmed(find: Find) -> HungCord? {
  claim if result is some(hung) {
    hung.cord.beads == find.beads
      and hung.determinant == find.determinant
      and if 1 <= find.times <= most_ties { hung.times == find.times }
  }

  // A held cord that was hung under its own number is kept, as long as its beads read back.
  claim every cord: Cord {
    if cord.is_held
        and cord.beads == find.beads
        and Cord.through(find.beads) is not none
        and determinant_of(cord) == find.determinant {
      result is not none
    }
  }

  var cord = try Cord.through(find.beads)
  cord.hold()
  if not cord.is_held or determinant_of(cord) != find.determinant { return none }

  // A count that can't be right is no reason to lose a good cord.
  HungCord { cord, determinant: find.determinant, times: find.times.clamp(1, most_ties) }
}

pub data Display { finds: List<HungCord> }

pub fn Display.new(saved: Collection) -> Display {
  claim result.finds == saved.finds.filter_map(confirmed)

  Display { finds: saved.finds.filter_map(confirmed) }
}

// One number's part of the board.
pub data Panel { key number: Int, matches: List<Knot>, find: HungCord? }

const table_numbers: List<Int> = Set.of(Knot.all.map(knot => knot.determinant)).keys().sorted()

pub fn Display.panels(self) -> List<Panel> {
  // Each of the table's numbers has one panel, in order, with just the knots that have it.
  claim every knot: Knot {
    any panel in result { panel.number == knot.determinant }
  }

  claim every i in 1..result.size { result[i - 1].number < result[i].number }
  claim every panel in result {
    every knot: Knot {
      panel.matches.has(knot) == (knot.determinant == panel.number)
    }
  }

  // A cord hangs beside all the knots that share the number of its own beads, and no others.
  claim every panel in result {
    if panel.find is some(find) {
      every knot: Knot {
        panel.matches.has(knot) == (knot.determinant == determinant_of(find.cord).value())
      }
    }
  }

  // A peg is only empty if no cord has its number.
  claim every panel in result {
    (panel.find is none) == every find in @finds { find.determinant.value() != panel.number }
  }

  table_numbers.map(number => @panel(number))
}

fn Display.panel(self, number: Int) -> Panel {
  // A cord hangs beside all the knots that share its number, and no others.
  claim if result.find is some(find) {
    every knot: Knot {
      result.matches.has(knot) == (knot.determinant == find.determinant.value())
    }
  }

  find = copy @finds.first_where(it => it.determinant.to_int() == number)
  Panel { number, matches: knots.possible_matches(Integer.from_int(number)), find }
}

pub fn Display.unnamed(self) -> List<HungCord> {
  claim is_permutation(
    result,
    @finds.filter(it => knots.possible_matches(it.determinant).is_empty()),
  )

  var found = @finds.filter(it => knots.possible_matches(it.determinant).is_empty())
  found.sort_with((a, b) => a.determinant.compare(b.determinant) < 0)
  found
}
