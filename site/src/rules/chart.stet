// The way from a cord to its number and its polynomial, for both the logbook and the board. The
// number has two stages, so that the logbook needn't repeat the second while the cord moves and its
// list stays the same.
import big { Integer }
import ./bracket
import ./cofactors
import ./cord { Cord }
import ./crossings { Sighting }
import ./diagram { Pass }
import ./polynomial { Polynomial }

pub const most_crossings_checked = 60

// Other modules can only get one of these by reading a cord.
pub type CrossingList { pub readonly passes: List<Pass> }
  claim diagram.is_paired(@passes)

pub data Chart { sightings: List<Sighting>, list: CrossingList }

pub fn Chart.new(cord: Cord) -> Chart {
  claim identical(result.sightings, crossings.record(cord))
  claim result.list.passes == result.sightings.map(it => it.pass)

  sightings = crossings.record(cord)
  Chart { list: CrossingList { passes: sightings.map(it => it.pass) }, sightings }
}

pub fn CrossingList.determinant(self) -> Integer { diagram.determinant(@passes) }

pub fn determinant_of(cord: Cord) -> Integer {
  spec passes = crossings.record(cord).map(it => it.pass)
  claim result.value() == cofactors.expansion(diagram.knot_matrix(passes), 0).abs()
  claim terminates

  Chart(cord).list.determinant()
}

// The second check, which gives the Jones polynomial, or none if the cord is too tangled for it.
pub fn polynomial_of(cord: Cord) -> Polynomial? {
  claim (result is none) == (crossings.record(cord).size / 2 > 60)

  charted = Chart(cord)
  if charted.sightings.size / 2 > most_crossings_checked { return none }
  bracket.jones(charted.list.passes, crossings.hands(cord, charted.sightings))
}
