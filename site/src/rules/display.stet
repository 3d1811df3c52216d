// What the board shows of a collection. Anything may have written to the browser's storage, so each
// cord's number is worked out again, and a cord that doesn't bear out its label is left off. Its
// peg isn't saved at all, but comes from its shape.
//
// So a `Find` is only what storage says, and a `HungCord` is one that has passed the check. The
// board shows nothing but those.
import big { Integer }
import ./chart { determinant_of, polynomial_of }
import ./collection { Collection, Find }
import ./cord { Cord }
import ./knots { Knot, Verdict }

// Nobody could pull this often, and the limit keeps the tally from overflowing.
pub const most_ties = 1_000_000_000

pub type TieCount = Int where 1 <= it <= most_ties

pub type HungCord {
  pub readonly cord: Cord,
  pub readonly determinant: Integer,
  pub readonly verdict: Verdict,
  pub readonly times: TieCount,
}
  claim @cord.is_held and @determinant == determinant_of(@cord)
  claim @verdict == knots.verdict_on(determinant_of(@cord), polynomial_of(@cord))
  // Its peg is on its own number's panel, if there is one.
  claim if @verdict is :possible(knot) { knot.determinant == @determinant.value() }
  claim (@verdict == :beyond_table) == every knot: Knot { knot.determinant != @determinant.value() }

// A number and a verdict pick out one peg.
pub spec fn HungCord.is_on(self, number: Int, verdict: Verdict) -> Bool {
  @determinant.value() == number and @verdict == verdict
}

// This skips the second check when there's no name for it to rule out.
pub fn verdict_of(cord: Cord, determinant: Integer) -> Verdict {
  claim result == knots.verdict_on(determinant, polynomial_of(cord))

  if knots.possible_matches(determinant).is_empty() { return :beyond_table }
  knots.verdict_on(determinant, polynomial_of(cord))
}

pub fn confirmed(find: Find) -> HungCord? {
  claim if result is some(hung) {
    hung.cord.beads == find.beads
      and hung.determinant == find.determinant
      and if 1 <= find.times <= most_ties { hung.times == find.times }
  }

  // A held cord that was hung under its own number is kept, as long as its beads read back.
  claim every cord: Cord {
    if cord.is_held
        and cord.beads == find.beads
        and Cord.through(find.beads) is not none
        and determinant_of(cord) == find.determinant {
      result is not none
    }
  }

  var cord = try Cord.through(find.beads)
  cord.hold()
  if not cord.is_held or determinant_of(cord) != find.determinant { return none }

  // A count that can't be right is no reason to lose a good cord.
  times = find.times.clamp(1, most_ties)
  HungCord {
    verdict: verdict_of(cord, find.determinant),
    cord,
    determinant: find.determinant,
    times,
  }
}

// A saved entry, and what checking it gave.
pub type Checked { find: Find, hung: HungCord? }
  claim @hung == confirmed(@find)

pub data Display { cords: List<HungCord>, checked: List<Checked> }

// The checks take a while, so they aren't made again on an entry that's as it was in `known`.
pub fn Display.new(saved: Collection, known: [Checked] = []) -> Display {
  claim result.cords == saved.finds.filter_map(confirmed)

  checked = List.filled_by(saved.finds.size, i => check(saved.finds[i], known.get(i)))
  Display { cords: checked.filter_map(it => it.hung), checked }
}

fn check(find: Find, earlier: read Checked?) -> Checked {
  claim result.find == find

  if earlier is some(same) and same.find == find { return same }
  Checked { find, hung: confirmed(find) }
}

pub data Peg { key verdict: Verdict, hung: HungCord?, times: Int }

// One number's part of the board.
pub data Panel { key number: Int, pegs: List<Peg> }

const table_numbers: List<Int> = Set.of(Knot.all.map(knot => knot.determinant)).keys().sorted()

pub fn Display.panels(self) -> List<Panel> {
  // Each of the table's numbers has one panel, in order, with just the knots that have it.
  claim every knot: Knot {
    any panel in result { panel.number == knot.determinant }
  }

  claim every i in 1..result.size { result[i - 1].number < result[i].number }
  claim every panel in result {
    every knot: Knot {
      (any peg in panel.pegs { peg.verdict == :possible(knot) })
        == (knot.determinant == panel.number)
    }
  }

  // A cord only hangs under the number of its own beads, on the peg that the logbook gives them.
  claim every panel in result {
    every peg in panel.pegs {
      if peg.hung is some(hung) {
        determinant_of(hung.cord).value() == panel.number
          and knots.verdict_on(determinant_of(hung.cord), polynomial_of(hung.cord)) == peg.verdict
      }
    }
  }

  // A peg is only empty if no cord has earned it, and then it only shows if it's a knot's own.
  claim every panel in result {
    every peg in panel.pegs {
      (peg.hung is none) == (every hung in @cords { not hung.is_on(panel.number, peg.verdict) })
        and (peg.hung is not none or peg.verdict is :possible(_))
    }
  }

  // No cord with a panel's number lacks a peg there.
  claim every panel in result {
    every hung in @cords {
      hung.determinant.value() != panel.number
        or any peg in panel.pegs { peg.verdict == hung.verdict }
    }
  }

  table_numbers.map(number => @panel(number))
}

fn Display.panel(self, number: Int) -> Panel {
  claim result.number == number
  claim every peg in result.pegs {
    @fills(peg, number) and (peg.hung is not none or peg.verdict is :possible(_))
  }

  claim every knot: Knot {
    (any peg in result.pegs { peg.verdict == :possible(knot) }) == (knot.determinant == number)
  }

  claim every hung in @cords {
    if hung.determinant.value() == number and hung.verdict != :beyond_table {
      any peg in result.pegs { peg.verdict == hung.verdict }
    }
  }

  own = knots.possible_matches(Integer.from_int(number)).map(knot => @peg(number, :possible(knot)))
  others = [@peg(number, :all_ruled_out), @peg(number, :not_checked)]
  Panel { number, pegs: own + others.filter(peg => peg.hung is not none) }
}

spec fn Display.fills(self, peg: Peg, number: Int) -> Bool {
  (peg.hung is none) == (every hung in @cords { not hung.is_on(number, peg.verdict) })
    and if peg.hung is some(hung) { hung.is_on(number, peg.verdict) }
}

// An older page that's still open can save a second cord for a peg. It writes over the first of its
// number, so the first is the latest, and the peg has both counts.
fn Display.peg(self, number: Int, verdict: Verdict) -> Peg {
  claim result.verdict == verdict and @fills(result, number)

  earned = @cords.filter(it => it.determinant.to_int() == number and it.verdict == verdict)
  Peg { verdict, hung: copy earned.first(), times: earned.sum(it => it.times) }
}

pub fn Display.knots_matched(self) -> Int {
  Knot.all.count(knot => @cords.any(it => it.verdict == :possible(knot)))
}

// The cords whose numbers have no panel, in order. One that has a panel but no name left isn't
// among them, and has the peg for `:all_ruled_out` there.
pub fn Display.beyond_table(self) -> List<HungCord> {
  claim is_permutation(
    result,
    @cords.filter(it => knots.possible_matches(it.determinant).is_empty()),
  )

  prove every hung in @cords {
    (hung.verdict == :beyond_table) == knots.possible_matches(hung.determinant).is_empty()
  }

  var beyond = @cords.filter(it => it.verdict == :beyond_table)
  beyond.sort_with((a, b) => a.determinant.compare(b.determinant) < 0)
  beyond
}
