// The strokes that can be taken back, and the glide that does it.
import ../rules/clearance
import ../rules/cord { Cord }
import ./cable { Cable }
import ./pocket { Pocket }
import ./threader { Threader }
import ./track { Pose, Track }

const most_strokes = 10

// A pose takes about 10 KB, and an end that's led at full speed leaves about 30 a second.
const most_poses = 10_000

// A glide takes at least this long, and longer if it would otherwise go faster than top speed.
const shortest_glide_seconds = 1.0
const top_speed = 600.0

// It takes this long to gather speed, and as long to lose it.
const ramp_seconds = 0.2

// How far one stroke has been taken back.
data Glide { length: F64, gone: F64 = 0.0, seconds: F64 = 0.0 }

pub type Strokes {
  // Each runs from when a stroke began until the next did, so it includes the cord's settling.
  tracks: List<Track> = [],
  // The end that was grabbed last hasn't been led anywhere, so the last track isn't yet a stroke.
  is_only_a_click: Bool = false,
  // This many of the last tracks are being taken back.
  undone: Size = 0,
  glide: Glide? = none,
}

pub fn Strokes.new() -> Strokes { Strokes {} }

// How many strokes are left to take back.
pub fn Strokes.count(self) -> Int {
  @tracks.size - @undone - if @is_only_a_click { 1 } else { 0 }
}

pub fn Strokes.is_gliding(self) -> Bool { @undone > 0 }

// Where the cord is gliding to.
pub fn Strokes.destination(self) -> Pose? {
  if @is_gliding() { @tracks[@tracks.size - @undone].start() } else { none }
}

// An end has been grabbed, which may be the start of a stroke.
pub fn Strokes.grab(edit self, pose: Pose) {
  @dismiss_click()
  @tracks.push(Track(pose))
  @is_only_a_click = true
}

// A click becomes a stroke as soon as the hand leads its end somewhere.
pub fn Strokes.notice(edit self, hand: Threader) {
  if not @is_only_a_click { return }
  if not hand.leads_from(@tracks[@tracks.size - 1].start().cord.beads[hand.end].place()) { return }
  @is_only_a_click = false
  if @tracks.size > most_strokes { _ = @tracks.remove(0) }
}

// Even a click stirs the cord, so the stroke before it has to be taken back through that too.
fn Strokes.dismiss_click(edit self) {
  if not @is_only_a_click { return }
  @is_only_a_click = false
  click = @tracks.pop() else panic("a click has a track")
  if not @tracks.is_empty() { @tracks[@tracks.size - 1].join(click) }
}

// Notes one step of the physics. If there's no room for it, the oldest stroke is forgotten whole.
pub fn Strokes.record(edit self, pose: Pose, room: Int = most_poses) {
  if @tracks.is_empty() { return }
  @tracks[@tracks.size - 1].add(pose)
  if @tracks.sum(it => it.size()) <= room { return }
  _ = @tracks.remove(0)
  if @tracks.is_empty() { @is_only_a_click = false }
}

pub fn Strokes.undo(edit self) {
  require @count() > 0

  @dismiss_click()
  @undone += 1
}

// Takes the latest stroke further back. Once that's done, it returns the pose that it began in.
pub fn Strokes.glide_back(
  edit self,
  edit cable: Cable,
  edit pocket: Pocket,
  seconds: F64,
) -> Pose? {
  require @is_gliding()

  edit latest = @tracks[@tracks.size - 1]
  var glide = @glide else Glide { length: latest.length() }
  glide.seconds += seconds
  glide.gone += latest.rewind(edit cable, glide.distance_due() - glide.gone)
  pocket.rest_at(latest.end().pocket_offset)
  if latest.size() > 1 {
    @glide = glide
    return none
  }

  (@undone, @glide) = (@undone - 1, none)
  (try @tracks.pop()).start()
}

// Once its time is up, a glide goes all the way, whatever has been lost in rounding.
fn Glide.distance_due(self) -> F64 {
  duration = max(@length / top_speed + ramp_seconds, shortest_glide_seconds)
  if @seconds >= duration { return F64.infinity() }
  speed = @length / (duration - ramp_seconds)
  if @seconds < duration / 2.0 {
    speed * from_rest(@seconds)
  } else {
    @length - speed * from_rest(duration - @seconds)
  }
}

// How far something goes in a time, if it starts at rest and its full speed is 1.
fn from_rest(seconds: F64) -> F64 {
  if seconds < ramp_seconds {
    seconds * seconds / (2.0 * ramp_seconds)
  } else {
    seconds - ramp_seconds / 2.0
  }
}
