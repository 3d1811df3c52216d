// The way that a cord has come. Going straight back to where it began would take it through itself,
// so it goes back by the shapes that it had on the way.
import ../rules/clearance
import ../rules/cord { Cord }
import ../rules/space { Point }
import ./cable { Cable }
import ./pocket { Pocket }

// The physics takes hundreds of steps a second, so after this many, the track looks for a shortcut.
const steps_per_thinning = 8

// A shortcut rounds off the way that the cord came, so no bead goes further than this in one.
const longest_shortcut = 14.0

// How things lie in the pocket at one moment.
pub data Pose { cord: Cord, pocket_offset: Point, is_fresh: Bool }

pub fn Pose.new(cable: Cable, pocket: Pocket, is_fresh: Bool) -> Pose {
  Pose { cord: cable.cord, pocket_offset: Point.near(pocket.offset), is_fresh }
}

pub type Track {
  poses: List<Pose>,
  // This many steps have been added since the last look for a shortcut.
  new_steps: Size = 0,
}
  // From each pose, the cord can go back to the one before without touching itself.
  claim @poses.size >= 1 and every pose in @poses { not pose.cord.is_held }
  claim every i in 1..@poses.size {
    clearance.is_clear(@poses[i].cord.beads, @poses[i - 1].cord.beads)
  }

pub fn Track.new(start: Pose) -> Track {
  require not start.cord.is_held

  Track { poses: [start] }
}

pub fn Track.start(self) -> read Pose { @poses[0] }
pub fn Track.end(self) -> read Pose { @poses[@poses.size - 1] }
pub fn Track.size(self) -> Size { @poses.size }

// How far the cord is seen to go, from one end of the track to the other.
pub fn Track.length(self) -> F64 {
  List.filled_by(@poses.size - 1, i => distance(@poses[i].cord, @poses[i + 1].cord)).sum()
}

// How far the bead that moves most goes across the canvas.
pub fn distance(from: Cord, to: Cord) -> F64 {
  var most = 0.0
  for i, bead in from.beads {
    most = max(most, space.flat(to.beads[i].place() - bead.place()).length())
  }

  most
}

// Adds one step of the physics.
pub fn Track.add(edit self, take pose: Pose) {
  proved require clearance.is_clear(@end().cord.beads, pose.cord.beads) and not pose.cord.is_held
  claim @start() == old @start() and @end().cord == pose.cord

  if pose == @end() { return }
  proof clearance.reverses(@end().cord.beads, pose.cord.beads)
  @poses.push(pose)
  @new_steps += 1
  if @new_steps >= steps_per_thinning { @thin() }
}

// Drops the new steps if the cord can go straight back past them. It tries to drop the pose before
// them too, so that a cord which is hardly moving takes no more room.
fn Track.thin(edit self) {
  claim @start() == old @start() and @end() == old @end()

  last = @poses.size - 1
  before = last - @new_steps
  @new_steps = 0
  for from in [before - 1, before] {
    if 0 <= from < last and has_shortcut(@poses[last].cord, @poses[from].cord) {
      @poses.remove_range(from + 1, last)
      return
    }
  }
}

fn has_shortcut(from: Cord, to: Cord) -> Bool {
  distance(from, to) <= longest_shortcut and clearance.clashes(from.beads, to.beads).is_empty()
}

// Adds a track that starts where this one ends.
pub fn Track.join(edit self, later: Track) {
  proved require later.start().cord == @end().cord
  claim @start() == old @start() and @end().cord == later.end().cord

  @poses.extend(later.poses[1..])
  @new_steps = 0
}

// Takes a cable that's at the track's end back along it, by at most `most`, and returns how far it
// went. The track then ends where the cable is.
pub fn Track.rewind(edit self, edit cable: Cable, most: F64) -> F64 {
  proved require cable.cord == @end().cord
  claim cable.follows(old cable) and cable.cord == @end().cord and @start() == old @start()

  var gone = 0.0
  while @poses.size > 1 {
    leg = distance(cable.cord, @poses[@poses.size - 2].cord)
    if gone + leg > most {
      return if @go_partway(edit cable, (most - gone) / leg) { most } else { gone }
    }

    _ = @poses.pop()
    cable.rest_at(@end().cord)
    gone += leg
  }

  gone
}

// A shape between two poses has to be rounded to the grid, so it's only taken if the way is still
// seen to be clear on both sides of it.
fn Track.go_partway(edit self, edit cable: Cable, share: F64) -> Bool {
  proved require cable.cord == @end().cord and @poses.size > 1
  claim cable.follows(old cable) and cable.cord == @end().cord and @start() == old @start()

  goal = @poses[@poses.size - 2]
  var between = copy @end()
  between.pocket_offset = part_way(between.pocket_offset, goal.pocket_offset, share)
  between.cord.move_to(List.filled_by(goal.cord.beads.size, i => {
    part_way(cable.cord.beads[i], goal.cord.beads[i], share)
  }))

  if not clearance.clashes(between.cord.beads, goal.cord.beads).is_empty() { return false }
  cable.rest_at(between.cord)
  @poses[@poses.size - 1] = between
  true
}

fn part_way(from: Point, to: Point, share: F64) -> Point {
  Point.near(from.place().mix(to.place(), share))
}
