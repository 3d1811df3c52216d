// The kept form of a cord: all that a reload keeps of a scene, and the way back from it.
import crc
import json { Json }
import ../rules/cord { Cord }
import ../rules/crossings
import ../rules/space { Point }
import ./cable { link_length }
import ./pocket { Pocket }
import ./scene { Scene }

// These limit how a cord with no checksum may look. A real tangle must never be refused, so each is
// at least twice as far from normal as hard use has been seen to go. A link's stretch is its length
// as a multiple of `link_length`.
const least_mean_stretch = 0.9
const most_mean_stretch = 1.3
const most_link_stretch = 9.0
const furthest_outside_pocket = 3.0 * link_length

// Packing stretches a cord, so this many crossings add 1 to `most_mean_stretch`.
const crossings_per_stretch = 500.0

// Older pages didn't write a checksum.
pub data Snapshot {
  beads: List<Point>,
  is_fresh: Bool,
  is_too_tight: Bool = false,
  checksum: u32? = none,
}

pub Snapshot is Json { is_saved = true }

// The pocket comes back to the middle, so the cord does too. It goes by whole steps of the grid,
// which changes neither its shape nor its crossings.
pub fn Snapshot.new(scene: Scene) -> Snapshot {
  kept = scene.pose_on_arrival()
  offset = kept.pocket_offset.place()
  beads = kept.cord.beads.map(bead => Point.near(bead.place() - offset))
  Snapshot {
    checksum: checksum_of(beads),
    beads,
    is_fresh: kept.is_fresh,
    is_too_tight: scene.is_too_tight,
  }
}

// Returns none if the beads touch, or are damaged. Hard use can leave a cord in any shape, so it's
// only judged by its looks if it has no checksum.
pub fn Snapshot.resumed(self, seed: Int) -> Scene? {
  // The cord lies just as it was kept, loose in the pocket, and nothing is moving it.
  claim if result is some(scene) {
    scene.cable.cord.beads == @beads and scene.phase() == :pocketed and scene.is_still()
  }

  cord = try Cord.through(@beads)
  is_intact = match @checksum {
    some(checksum) => checksum == checksum_of(@beads)
    none => looks_intact(cord)
  }

  if not is_intact { return none }
  Scene.lying(cord, seed, @is_fresh, @is_too_tight)
}

// Whatever shape the page has kept, it comes back, unless the search for clashes finds one.
pub proof fn comes_back(scene: Scene, seed: Int) {
  claim if Snapshot(scene) returns kept {
    if kept.resumed(seed) returns found { (found is none) == (Cord.through(kept.beads) is none) }
  }
}

fn checksum_of(beads: [Point]) -> u32 {
  var bytes = List<u8>()
  for bead in beads {
    for coordinate in [bead.x, bead.y, bead.z] { bytes.put_le32(u32.wrap(coordinate)) }
  }

  crc.crc32(0, bytes)
}

// This only judges a cord from an older page, which has no checksum. It guesses whether a fresh
// coil could have come to lie like this.
fn looks_intact(cord: Cord) -> Bool {
  if cord.beads.size != pocket.fresh_coil().beads.size { return false }
  (at_rest, places) = (Pocket(0), cord.places())
  stretches =
    List.filled_by(places.size - 1, i => (places[i + 1] - places[i]).length() / link_length)
  mean_stretch = stretches.sum() / F64(stretches.size)
  packing = F64(crossings.record(cord).size / 2) / crossings_per_stretch

  least_mean_stretch <= mean_stretch <= most_mean_stretch + packing
    and stretches.all(stretch => stretch <= most_link_stretch)
    and places.all(it => (at_rest.nearest_inside(it) - it).length() <= furthest_outside_pocket)
}
