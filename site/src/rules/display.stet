// What the board shows of a collection. Anything may have written to the browser's storage, so each
// cord's number is worked out again, and a cord that doesn't bear out its label is left off. Its
// peg isn't saved at all, but comes from its shape.
import big { Integer }
import ./chart { determinant_of, polynomial_of }
import ./collection { Collection, Find }
import ./cord { Cord }
import ./knots { Knot, Verdict }

// Nobody could pull this often, and the limit keeps the tally from overflowing.
const most_ties = 1_000_000_000

pub type TieCount = Int where 1 <= it <= most_ties

pub type HungCord {
  pub readonly cord: Cord,
  pub readonly determinant: Integer,
  pub readonly verdict: Verdict,
  pub readonly times: TieCount,
}
  claim @cord.is_held and @determinant == determinant_of(@cord)
  claim Cord.through(@cord.beads) is not none
  claim @verdict == knots.verdict_on(determinant_of(@cord), polynomial_of(@cord))

// A number and a verdict pick out one peg.
pub fn HungCord.is_on(self, determinant: Integer, verdict: Verdict) -> Bool {
  @determinant == determinant and @verdict == verdict
}

// This skips the second check when there's no name for it to rule out.
pub fn verdict_of(cord: Cord, determinant: Integer) -> Verdict {
  claim result == knots.verdict_on(determinant, polynomial_of(cord))

  if knots.possible_matches(determinant).is_empty() { return :beyond_table }
  knots.verdict_on(determinant, polynomial_of(cord))
}

pub fn confirmed(find: Find) -> HungCord? {
  claim if result is some(hung) {
    hung.cord.beads == find.beads
      and hung.determinant == find.determinant
      and if 1 <= find.times <= most_ties { hung.times == find.times }
  }

  // A held cord that was hung under its own number is kept, as long as its beads read back.
  claim every cord: Cord {
    if cord.is_held
        and cord.beads == find.beads
        and Cord.through(find.beads) is not none
        and determinant_of(cord) == find.determinant {
      result is not none
    }
  }

  var cord = try Cord.through(find.beads)
  cord.hold()
  if not cord.is_held or determinant_of(cord) != find.determinant { return none }

  // A count that can't be right is no reason to lose a good cord.
  times = find.times.clamp(1, most_ties)
  HungCord {
    verdict: verdict_of(cord, find.determinant),
    cord,
    determinant: find.determinant,
    times,
  }
}

pub data Display { finds: List<HungCord> }

// The checks take a while, so they aren't made again on a cord that's already `known`.
pub fn Display.new(saved: Collection, known: [HungCord] = []) -> Display {
  claim result.finds == saved.finds.filter_map(confirmed)

  Display { finds: saved.finds.filter_map(find => recalled(find, known)) }
}

fn recalled(find: Find, known: [HungCord]) -> HungCord? {
  claim result == confirmed(find)

  same = known.first_where(it => it.determinant == find.determinant and it.cord.beads == find.beads)
    else return confirmed(find)
  HungCord { ..same, times: find.times.clamp(1, most_ties) }
}

pub data Peg { key verdict: Verdict, find: HungCord?, times: Int }

// One number's part of the board.
pub data Panel { key number: Int, pegs: List<Peg> }

const table_numbers: List<Int> = Set.of(Knot.all.map(knot => knot.determinant)).keys().sorted()

pub fn Display.panels(self) -> List<Panel> {
  // Each of the table's numbers has one panel, in order, with just the knots that have it.
  claim every knot: Knot {
    any panel in result { panel.number == knot.determinant }
  }

  claim every i in 1..result.size { result[i - 1].number < result[i].number }
  claim every panel in result {
    every knot: Knot {
      (any peg in panel.pegs { peg.verdict == :possible(knot) })
        == (knot.determinant == panel.number)
    }
  }

  // A cord only hangs under the number of its own beads, on the peg that the logbook gives them.
  claim every panel in result {
    every peg in panel.pegs {
      if peg.find is some(find) {
        determinant_of(find.cord).value() == panel.number
          and knots.verdict_on(determinant_of(find.cord), polynomial_of(find.cord)) == peg.verdict
      }
    }
  }

  // A peg is only empty if no cord has earned it.
  claim every panel in result {
    every peg in panel.pegs {
      (peg.find is none) == every find in @finds {
        find.determinant.value() != panel.number or find.verdict != peg.verdict
      }
    }
  }

  table_numbers.map(number => @panel(number))
}

fn Display.panel(self, number: Int) -> Panel {
  determinant = Integer.from_int(number)
  own = knots.possible_matches(determinant).map(knot => @peg(determinant, :possible(knot)))
  others = [@peg(determinant, :all_ruled_out), @peg(determinant, :not_checked)]
  Panel { number, pegs: own + others.filter(peg => peg.find is not none) }
}

// An older page that's still open can save a second cord for a peg. It writes over the first of its
// number, so the first is the latest, and the peg has both counts.
fn Display.peg(self, determinant: Integer, verdict: Verdict) -> Peg {
  find = copy @finds.first_where(it => it.is_on(determinant, verdict))
  times = @finds.sum(it => if it.is_on(determinant, verdict) { it.times } else { 0 })
  Peg { verdict, find, times }
}

pub fn Display.knots_matched(self) -> Int {
  Knot.all.count(knot => @finds.any(it => it.verdict == :possible(knot)))
}

pub fn Display.unnamed(self) -> List<HungCord> {
  claim is_permutation(
    result,
    @finds.filter(it => knots.possible_matches(it.determinant).is_empty()),
  )

  var found = @finds.filter(it => knots.possible_matches(it.determinant).is_empty())
  found.sort_with((a, b) => a.determinant.compare(b.determinant) < 0)
  found
}
