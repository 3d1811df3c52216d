// The strokes that can be taken back, and the glide that does it.
import ../rules/clearance
import ../rules/cord { Cord }
import ./cable { Cable }
import ./pocket { Pocket }
import ./threader { Threader }
import ./track { Pose, Track }

const most_strokes = 10

// A pose takes about 10 KB, and an end that's led at full speed leaves about 30 a second.
const most_poses = 10_000

// A glide takes at least this long, and longer if it would otherwise go faster than top speed.
const shortest_glide_seconds = 1.0
const top_speed = 600.0

// It takes this long to gather speed, and as long to lose it.
const ramp_seconds = 0.2

// How far one stroke has been taken back.
data Glide { length: F64, gone: F64 = 0.0, seconds: F64 = 0.0 }

pub type Strokes {
  // Each runs from when a stroke began until the next did, so it includes the cord's settling.
  tracks: List<Track> = [],
  // The end that was grabbed last hasn't been led anywhere, so the last track isn't yet a stroke.
  is_only_a_click: Bool = false,
  // This many of the last tracks are being taken back.
  undone: Size = 0,
  glide: Glide? = none,
}
  // No more than ten strokes are remembered, and nothing is grabbed during a glide.
  claim if @is_only_a_click {
    @undone == 0 and 1 <= @tracks.size <= most_strokes + 1
  } else {
    @undone <= @tracks.size <= most_strokes
  }
  // Each track starts just where the one before it ends.
  claim every i in 1..@tracks.size { @tracks[i].start().cord == @tracks[i - 1].end().cord }

// How things lay as each track began, oldest first.
pub spec fn Strokes.starts(self) -> [Pose] { @tracks.map(it => it.start()) }

// The tracks, if there are any, lead all the way to this cord.
pub spec fn Strokes.lead_to(self, cord: Cord) -> Bool {
  @tracks.is_empty() or @tracks[@tracks.size - 1].end().cord == cord
}

pub fn Strokes.new() -> Strokes { Strokes {} }

// How many strokes are left to take back.
pub fn Strokes.count(self) -> Int {
  @tracks.size - @undone - if @is_only_a_click { 1 } else { 0 }
}

pub fn Strokes.is_gliding(self) -> Bool { @undone > 0 }

// Where the cord is gliding to.
pub fn Strokes.destination(self) -> Pose? {
  if @is_gliding() { @tracks[@tracks.size - @undone].start() } else { none }
}

// An end has been grabbed, which may be the start of a stroke.
pub fn Strokes.grab(edit self, pose: Pose) {
  proved require @lead_to(pose.cord) and not pose.cord.is_held and not @is_gliding()
  claim @lead_to(pose.cord) and not @is_gliding()

  // The start is noted exactly, and a click neither counts as a stroke nor costs one.
  claim @count() == old @count() and @starts() == (old @starts())[..@count()] + [pose]

  @dismiss_click()
  @tracks.push(Track(pose))
  @is_only_a_click = true
}

// A click becomes a stroke as soon as the hand leads its end somewhere.
pub fn Strokes.notice(edit self, hand: Threader) {
  claim every cord: Cord {
    if old @lead_to(cord) { @lead_to(cord) }
  }

  claim @destination() == old @destination()

  // A new stroke only pushes out the oldest if there are ten already.
  claim identical(self, old self)
    or (@count() == min(old @count() + 1, 10)
      and @starts() == (old @starts())[old @count() + 1 - @count()..])

  if not @is_only_a_click or not hand.is_leading() { return }
  @is_only_a_click = false
  if @tracks.size > most_strokes { _ = @tracks.remove(0) }
}

// Even a click stirs the cord, so the stroke before it has to be taken back through that too.
fn Strokes.dismiss_click(edit self) {
  claim every cord: Cord {
    if old @lead_to(cord) { @lead_to(cord) }
  }

  claim not @is_only_a_click and @undone == old @undone and @count() == old @count()
  claim @starts() == (old @starts())[..@tracks.size]

  if not @is_only_a_click { return }
  @is_only_a_click = false
  click = @tracks.pop() else panic("a click has a track")
  if not @tracks.is_empty() { @tracks[@tracks.size - 1].join(click) }
}

// Notes one step of the physics. If there's no room for it, the oldest stroke is forgotten whole.
pub fn Strokes.record(edit self, pose: Pose, room: Int = most_poses) {
  proved require not @is_gliding() and not pose.cord.is_held
  proved require @tracks.is_empty()
    or clearance.is_clear(@tracks[@tracks.size - 1].end().cord.beads, pose.cord.beads)
  claim @lead_to(pose.cord) and not @is_gliding()
  claim @starts() == old @starts() or @starts() == (old @starts())[1..]

  if @tracks.is_empty() { return }
  @tracks[@tracks.size - 1].add(pose)
  if @tracks.sum(it => it.size()) <= room { return }
  _ = @tracks.remove(0)
  if @tracks.is_empty() { @is_only_a_click = false }
}

pub fn Strokes.undo(edit self) {
  require @count() > 0
  claim every cord: Cord {
    if old @lead_to(cord) { @lead_to(cord) }
  }

  claim @destination() == (old @starts())[old @count() - 1] and @count() == old @count() - 1
  claim @starts()[..@count()] == (old @starts())[..@count()]

  @dismiss_click()
  @undone += 1
}

// Takes the latest stroke further back. Once that's done, it returns the pose that it began in.
pub fn Strokes.glide_back(
  edit self,
  edit cable: Cable,
  edit pocket: Pocket,
  seconds: F64,
) -> Pose? {
  proved require @is_gliding() and @lead_to(cable.cord)
  claim cable.follows(old cable) and @lead_to(cable.cord) and not cable.cord.is_held
  claim @count() == old @count() and @starts() == (old @starts())[..@tracks.size]
  claim if @is_gliding() {
    @destination() == old @destination()
  } else {
    result == old @destination() and result?.cord == cable.cord
  }

  edit latest = @tracks[@tracks.size - 1]
  var glide = @glide else Glide { length: latest.length() }
  glide.seconds += seconds
  glide.gone += latest.rewind(edit cable, glide.distance_due() - glide.gone)
  pocket.rest_at(latest.end().pocket_offset)
  if latest.size() > 1 {
    @glide = glide
    return none
  }

  (@undone, @glide) = (@undone - 1, none)
  (try @tracks.pop()).start()
}

// Once its time is up, a glide goes all the way, whatever has been lost in rounding.
fn Glide.distance_due(self) -> F64 {
  duration = max(@length / top_speed + ramp_seconds, shortest_glide_seconds)
  if @seconds >= duration { return F64.infinity() }
  speed = @length / (duration - ramp_seconds)
  if @seconds < duration / 2.0 {
    speed * from_rest(@seconds)
  } else {
    @length - speed * from_rest(duration - @seconds)
  }
}

// How far something goes in a time, if it starts at rest and its full speed is 1.
fn from_rest(seconds: F64) -> F64 {
  if seconds < ramp_seconds {
    seconds * seconds / (2.0 * ramp_seconds)
  } else {
    seconds - ramp_seconds / 2.0
  }
}
