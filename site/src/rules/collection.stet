// The board as it's saved. Hanging a cord replaces its peg's entry, or adds one if there's none. An
// older page can still leave a peg with two, which `Display.peg` allows for.
import big { Integer }
import json { Json }
import ./chart { determinant_of, polynomial_of }
import ./cord { Cord, has_clear_ends }
import ./display { confirmed, verdict_of }
import ./knots { Verdict }
import ./space { Point }

// One entry, just as storage has it. Nothing in it can be trusted until `confirmed` has checked it.
pub data Find { determinant: Integer, times: Int, beads: List<Point> }
pub Find is Json

pub data Collection { finds: List<Find> = [] }
pub Collection is Json

// A saved collection, before any of its entries has been read.
data Entries { finds: List<json.RawJson> = [] }
Entries is Json

// Leaves out each entry that can't be read. Returns none if the text has no list of entries at all.
pub fn salvage(text: Str) -> Collection? {
  if json.try_decode<Collection>(text) is some(whole) { return whole }
  entries = try json.try_decode<Entries>(text)
  Collection { finds: entries.finds.filter_map(entry => json.try_decode<Find>(entry.text())) }
}

spec fn pulls_on(finds: [Find], number: Int, verdict: Verdict) -> Int {
  finds.sum(find => if confirmed(find) is some(hung) and hung.is_on(number, verdict) {
    hung.times
  } else {
    0
  })
}

pub fn Collection.hang(edit self, cord: Cord) {
  // The board wouldn't show a loose cord, so it mustn't take a good one's peg.
  require cord.beads.size >= 2 and has_clear_ends(cord.beads)
  spec number = determinant_of(cord)
  claim any find in @finds { find.determinant == number and find.beads == cord.beads }

  // If the board shows all that was saved, the saved counts go up by just one.
  spec is_sound = every find in old @finds { confirmed(find)?.times == find.times }
  claim if is_sound {
    @finds.sum(it => it.times) == (old @finds).sum(it => it.times) + 1
  }

  // Hanging a cord never disturbs one that has another number, or one on another of its pegs.
  claim @finds.size >= (old @finds).size
  claim every i, find in old @finds { find.determinant == number or @finds[i] == find }
  spec earned = knots.verdict_on(number, polynomial_of(cord))
  claim every i, find in old @finds {
    if confirmed(find) is some(hung) { hung.is_on(number.value(), earned) or @finds[i] == find }
  }

  // As the board reads them back, its own peg gains one pull, and every other keeps its count.
  spec reads_back = cord.is_held and Cord.through(cord.beads) is not none
  spec has_room = every find in old @finds { find.times < display.most_ties }
  claim if reads_back and has_room {
    every panel: Int {
      every verdict: Verdict {
        pulls_on(@finds, panel, verdict)
          == pulls_on(old @finds, panel, verdict)
            + Int(panel == number.value() and verdict == earned)
      }
    }
  }

  determinant = determinant_of(cord)
  verdict = verdict_of(cord, determinant)
  var unshown: Int? = none
  for i in 0..@finds.size {
    invariant identical(@finds, old @finds)
    invariant if unshown is some(at) {
      0 <= at < i and @finds[at].determinant == determinant and confirmed(@finds[at]) is none
    }

    if @finds[i].determinant != determinant { continue }
    if confirmed(@finds[i]) is some(hung) {
      if hung.verdict != verdict { continue }
      @finds[i] = Find { determinant, times: hung.times + 1, beads: cord.beads }
      return
    }

    if unshown is none { unshown = i }
  }

  // A peg's first cord takes the place of one that wrongly claims its number.
  first = Find { determinant, times: 1, beads: cord.beads }
  if unshown is some(at) { @finds[at] = first } else { @finds.push(first) }
}
