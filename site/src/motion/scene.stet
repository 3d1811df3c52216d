// Everything that moves, and the things that a person can do to it.
import ../rules/cord { Cord }
import ../rules/crossings
import ../rules/space { Vector }
import ./cable { Cable, step_seconds }
import ./grip { Grip }
import ./play { Play }
import ./pocket { Pocket }
import ./pull { Pull, full_patience }
import ./strokes { Strokes }
import ./threader { Route, Threader }
import ./track { Pose }

const shake_seconds = 6.0

// After this long with nothing to move it, the cable is left alone, to spare the battery.
const settling_seconds = 4.0

pub type Phase = pocketed | shaking | gliding | drawing | taut
pub type End = plug | earbud

// The ways that a person moves a loose cord. A click isn't one, and nor is Undo.
type Move = stroke | shake | waggle | pull

pub type Scene {
  pub readonly cable: Cable,
  pub readonly pocket: Pocket,
  pull: Pull? = none,
  // The last pull gave up, and nobody has moved the cord since. `note_move` has the rule.
  pub readonly is_too_tight: Bool = false,
  pub play: Play = Play(),
  grip: Grip = :nothing,
  strokes: Strokes = Strokes(),
  pub readonly is_fresh: Bool = true,
  shake_left: F64 = 0.0,
  seconds_idle: F64 = settling_seconds,
  seconds_owed: F64 = 0.0,
}
  // By the time that the hands ease off, they hold both ends.
  claim if @pull is some(pull) and pull.haul.is_easing() { @cable.cord.is_held }
  // No pull is still going after twenty seconds.
  claim if @pull is some(pull) and not pull.is_taut() { pull.haul.seconds < 20.0 }
  // A pull only ends once, so a taut cord stays taut.
  claim every method {
    if old @pull is some(pull) and pull.is_taut() { @pull?.is_taut() == true }
  }
  // Whatever a person or the physics does, the cord only changes by clear moves, except that a pull
  // which gives up puts back the cord that it began with.
  claim every method {
    if @pull is none and old @pull is some(pull) {
      @cable.cord == pull.loose.cord and @cable.follows(pull.loose)
    } else {
      @cable.follows(old @cable)
    }
  }
  // A pull's loose cable really is the one that it began with.
  claim if @pull is some(pull) { @cable.follows(pull.loose) }
  claim every method {
    if @pull is some(pull) { identical(pull.loose, old (@pull?.loose else @cable)) }
  }
  // Only a pull that gives up makes a cord too tight, so Undo never does.
  claim every method {
    if @is_too_tight and not old @is_too_tight { old @pull is not none and @pull is none }
  }
  // There are only strokes in the pocket, and no move since the oldest has gone unrecorded.
  claim if @pull is none { not @cable.cord.is_held } else { @strokes.starts().is_empty() }
  claim @strokes.lead_to(@cable.cord)
  // Nothing can hold a gliding cord, or turn it aside. Unless Undo sends it further, a glide only
  // ends with the cord lying exactly as it did, and the dotted line as it was.
  claim if @strokes.is_gliding() { @grip is :nothing }
  claim every method {
    if (old @strokes).destination() is some(goal) {
      if @strokes.is_gliding() {
        @strokes.destination() == goal or @strokes.count() == (old @strokes).count() - 1
      } else {
        @cable.cord == goal.cord and @is_fresh == goal.is_fresh
      }
    }
  }

pub fn Scene.new(seed: Int) -> Scene {
  Scene { cable: Cable(pocket.fresh_coil()), pocket: Pocket(seed) }
}

// Starts with a loose cord at rest in the pocket. It's only fresh if it also looks undisturbed.
pub fn Scene.lying(cord: Cord, seed: Int, is_fresh: Bool, is_too_tight: Bool) -> Scene {
  proved require not cord.is_held
  claim result.cable.cord == cord and result.phase() == :pocketed and result.is_still()

  var scene = Scene { cable: Cable(cord), pocket: Pocket(seed), is_too_tight }
  scene.is_fresh = is_fresh and not scene.is_disturbed()
  scene
}

// Starts with a cord from the board, already taut. Returns none if its ends can't be held.
pub fn Scene.holding(exhibit: Cord) -> Scene? {
  var held = Cable(try cable.with_long_tails(exhibit))
  finished = try Pull.finished(edit held)
  Scene { cable: held, pocket: Pocket(0), pull: finished, seconds_idle: 0.0, is_fresh: false }
}

fn Scene.pose(self) -> Pose { Pose(@cable, @pocket, @is_fresh) }

// How things will lie at the end of a glide, or how they lie now if there's none.
pub fn Scene.pose_on_arrival(self) -> Pose { @strokes.destination() else @pose() }

pub fn Scene.phase(self) -> Phase {
  claim if result == :taut { @cable.cord.is_held }

  if @pull is some(pull) {
    return if pull.is_taut() { :taut } else { :drawing }
  }

  if @strokes.is_gliding() { return :gliding }
  if @shake_left > 0.0 { :shaking } else { :pocketed }
}

// The pocket fades away as the cable is drawn out of it.
pub fn Scene.pocket_opacity(self) -> F64 { max(1.0 - (@pull?.haul.seconds else 0.0) / 0.8, 0.0) }

pub fn Scene.is_still(self) -> Bool { @seconds_idle >= settling_seconds and not @is_busy() }

fn Scene.is_busy(self) -> Bool {
  @phase() is :shaking | :gliding | :drawing or @is_gripped() or @play.is_busy()
}

pub fn Scene.is_gripped(self) -> Bool { @grip is not :nothing }
pub fn Scene.is_in_hand(self) -> Bool { @grip.is_in_hand() }

pub fn Scene.threader(self) -> Threader? {
  if @grip is :end(hand, _) { hand } else { none }
}

pub fn Scene.can_undo(self) -> Bool { @strokes.count() > 0 and @grip is not :end(_, none) }

// How the cord will lie when it arrives, if it's gliding.
pub fn Scene.destination(self) -> Cord? {
  claim (result is none) == (@phase() != :gliding)
  claim if @strokes.destination() is some(goal) { result == goal.cord }

  @strokes.destination()?.cord
}

pub fn Scene.undo(edit self) {
  // It heads for the start of the latest stroke that's left, and doesn't jump there.
  claim if old @can_undo() {
    @strokes.destination() == (old @strokes).starts()[(old @strokes).count() - 1]
      and @cable.cord == old @cable.cord
  } else {
    identical(self, old self)
  }

  // A knot that has been pulled, or taken down from the board, is never touched.
  claim if old @phase() is :drawing | :taut { identical(self, old self) }

  if not @can_undo() { return }
  @grip = :nothing
  @strokes.undo()
}

// A cord is too tight from when `given_back` returns it until its next move, and nothing else ends
// that. Every move but a stroke also forgets the strokes.
fn Scene.note_move(edit self, move: Move) {
  proved require not @strokes.is_gliding()

  @is_too_tight = false
  if move != :stroke { @strokes = Strokes() }
}

// Only tests pass a `patience`, so that they can see a pull give up without weaving a dense tangle.
pub fn Scene.draw_apart(edit self, patience: F64 = full_patience) {
  require patience <= full_patience

  if @pull is not none or @phase() == :gliding { return }
  @note_move(:pull)
  (@shake_left, @grip, @pull) = (0.0, :nothing, Pull(@cable, patience))
}

// The scene after a pull has given up. Its cord isn't left to settle, since it has to lie as it
// did.
fn given_back(take loose: Cable, take cloth: Pocket) -> Scene {
  proved require not loose.cord.is_held

  cloth.stop(edit loose)
  Scene { cable: loose, pocket: cloth, is_fresh: false, is_too_tight: true }
}

pub fn Scene.shake(edit self) {
  if @phase() == :gliding { return }
  @note_move(:shake)
  (@shake_left, @grip) = (shake_seconds, :nothing)
}

pub fn Scene.stop_shaking(edit self) { @shake_left = 0.0 }

// `zoom` is how many of the screen's pixels make a unit.
pub fn Scene.press(edit self, place: Vector, zoom: F64 = 1.0) {
  @shake_left = 0.0
  @grip = match @phase() {
    :pocketed | :shaking => Grip.in_pocket(@cable, place, zoom)
    :gliding | :drawing => :nothing
    :taut => Grip.on_knot(@cable, place, zoom)
  }

  if @grip is :end(_, _) { @grab_end() }
}

// A hand on an end stops the pocket dead, so that nothing is left of a shake when it lets go.
fn Scene.grab_end(edit self) {
  proved require @pull is none and not @strokes.is_gliding()

  @pocket.stop(edit @cable)
  @strokes.grab(@pose())
}

pub fn Scene.drag(edit self, place: Vector) {
  match edit @grip {
    :nothing => {}
    :cloth(_, now) => now = place
    :end(hand, _) => if not hand.is_clicking(place) {
      hand.lead_to(@pocket.nearest_inside(place))
      @strokes.notice(hand)
    }
    :strand(_, goal) => goal = place
    :air(last) => {
      @play.turn((last.y - place.y) / 40.0)
      last = place
    }
  }

  if @grip.is_waggling() { @note_move(:waggle) }
}

// Leads an end in a direction, until it's released.
pub fn Scene.steer(edit self, end: End, direction: Vector) {
  if @phase() != :pocketed { return }
  if not @is_in_hand() { @grab_end() }
  is_over = @threader()?.is_over else true
  bead = if end == :plug { 0 } else { @cable.last() }
  @grip = :end(Threader { end: bead, direction, is_over }, none)
}

pub fn Scene.release(edit self) { @grip.release() }

pub fn Scene.advance(edit self, seconds: F64, route: Route) {
  // A pull that gives up says so, and leaves the cord at rest in the pocket, with no strokes.
  claim if old @phase() == :drawing and @phase() is not :drawing | :taut {
    @phase() == :pocketed and @is_too_tight and @is_still() and not @can_undo()
  }

  if @phase() == :gliding { return @glide(seconds) }
  @seconds_idle = if @is_busy() { 0.0 } else { @seconds_idle + seconds }
  @guide_hand(seconds, route)
  if @is_fresh and @is_disturbed() { @is_fresh = false }

  @seconds_owed += seconds
  while @seconds_owed >= step_seconds {
    invariant (@pull is none) == (old @pull is none) and @cable.follows(old @cable)

    @seconds_owed -= step_seconds
    @shake_left = max(@shake_left - step_seconds, 0.0)
    if @grip is :strand(bead, goal) { play.tug(edit @cable, bead, goal) }
    if edit @pull is some(pull) { pull.step(edit @cable, edit @play) } else { @step_in_pocket() }
    if @pull is some(pull) and pull.has_given_up() {
      self = given_back(pull.loose, @pocket)
      return
    }
  }
}

// The cord isn't left to settle afterwards, since it has to lie exactly as it did.
fn Scene.glide(edit self, seconds: F64) {
  proved require @strokes.is_gliding()

  if @strokes.glide_back(edit @cable, edit @pocket, seconds) is some(start) {
    @is_fresh = start.is_fresh
  }

  @seconds_idle = settling_seconds
}

fn Scene.guide_hand(edit self, seconds: F64, route: Route) {
  proved require not @strokes.is_gliding()

  @grip.guide_end(@cable, seconds, route)

  // An arrow hasn't led its end anywhere until it has been down for a frame.
  if @grip is :end(hand, _) { @strokes.notice(hand) }

  // A new stroke first moves the cord in this frame, even if its end has already been let go.
  if @strokes.count() > 0 { @note_move(:stroke) }
}

// A coil counts as fresh until the end of its first threading, so that the lesson stays in view.
fn Scene.is_disturbed(self) -> Bool {
  has_left = space.flat(@cable.place(@cable.last()) - pocket.first_lesson[0]).length() > 60.0
  is_threaded = not @is_gripped() and (has_left or not crossings.record(@cable.cord).is_empty())
  @pocket.agitation > 0.1 or @pull is not none or is_threaded
}

fn Scene.step_in_pocket(edit self) {
  proved require @pull is none and not @strokes.is_gliding()

  match edit @grip {
    :end(hand, _) => hand.step(edit @cable, @pocket)
    :cloth(start, now) => @pocket.step(edit @cable, space.limited((now - start) * 0.7, 110.0))
    else => @pocket.step(edit @cable, pocket.shaken_to(@shake_left))
  }

  @strokes.record(Pose(@cable, @pocket, @is_fresh))
}
