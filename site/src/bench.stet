// The cable that's being worked on.
import ./motion/scene { End, Scene }
import ./motion/snapshot { Snapshot }
import ./motion/threader { Route }
import ./paint/arcs
import ./paint/camera { Camera, Frame }
import ./paint/picture { Picture }
import ./rules/chart { Chart }
import ./rules/cord { Cord }
import ./rules/crossings { Sighting }
import ./rules/polynomial { Polynomial }
import ./rules/space { Vector }
import ./rules/survey { Survey }
import ./saved

// A cord, and what has been found out about it.
data Workpiece {
  scene: Scene,
  lists_seen: Survey = Survey(),
  // The second check is made once, as the cord comes taut or as it was saved. This is none until
  // then, and stays none if the cord was too tangled.
  jones: Polynomial? = none,
}

// While something from the board is on the bench, this has its title, and the person's own cord.
data Loan { title: Text, set_aside: Workpiece }

var current = Workpiece { scene: kept_scene() else fresh_scene() }
var loan: Loan? = none
var frame = camera.on_pocket
pub var route = Route.weave
pub var shows_working = false

// The crossing that the pointer or the keys have chosen in the logbook.
pub var picked: Int? = none

pub live borrowed = @loan?.title
pub live jones = @current.jones
pub live survey_summary = @current.lists_seen.summary()
pub live phase = @current.scene.phase()
pub live is_fresh = @current.scene.is_fresh
pub live is_too_tight = @current.scene.is_too_tight
pub live is_in_hand = @current.scene.is_in_hand()
pub live can_undo = @current.scene.can_undo()
live cord = @current.scene.cable.cord
live charted = Chart(@cord)
live sightings = @charted.sightings
live list = @charted.list
pub live passes = @list.passes
pub live hands = crossings.hands(@cord, @sightings)

// This is worked out afresh whenever the list changes, so it's seen to survive, and not made to.
pub live determinant = if @phase == :taut { some(@list.determinant()) } else { none }

// The logbook's number is never stale, and is the one that the board would hang this cord under.
tested claim if @phase == :taut {
  @determinant == chart.determinant_of(@current.scene.cable.cord)
} else {
  @determinant is none
}

// The polynomial that was found is still the cord's own, however that has moved since.
tested claim if @jones is some(found) {
  @phase == :taut and (chart.polynomial_of(@current.scene.cable.cord) else found) == found
}

fn new_seed() -> Int { Random.below(1_000_000_000) }
fn fresh_scene() -> Scene { Scene(new_seed()) }
fn kept_scene() -> Scene? { (try saved.kept_cord()).resumed(new_seed()) }

pub fn has_unhung_tangle() -> Bool {
  // Whatever is being done to a cord that has a crossing, it counts until it's taut. So does one
  // that will have a crossing when it arrives from a glide.
  spec scene = (old @current).scene
  spec is_tangled = crossings.record(scene.cable.cord).size > 0
  spec will_be = scene.destination() is some(goal) and crossings.record(goal).size > 0
  claim result == (@current.scene.phase() != :taut and (is_tangled or will_be))

  @phase != :taut and (not @passes.is_empty() or is_gliding_to_tangle())
}

fn is_gliding_to_tangle() -> Bool {
  @current.scene.destination() is some(goal) and not crossings.record(goal).is_empty()
}

fn lay_out(take piece: Workpiece) {
  @current = piece
  @picked = none
}

pub fn start_over() {
  lay_out(Workpiece { scene: fresh_scene() })
  saved.forget_cord()
}

pub fn borrow(title: Str, exhibit: Cord) {
  held = Scene.holding(exhibit) else return
  @current.scene.release()
  @loan = Loan { title, set_aside: @loan?.set_aside else @current }
  lay_out(Workpiece { scene: held, jones: chart.polynomial_of(exhibit) })
  Window.focus("controls")
  Window.scroll("html", 0, 0)
}

pub fn put_back() {
  ended = @loan.take() else return
  lay_out(ended.set_aside)
}

// A matrix that goes from under the pointer doesn't hear it leave.
pub fn show_working(is_shown: Bool) {
  @shows_working = is_shown
  @picked = none
}

pub fn pick(crossing: Int?) { @picked = crossing }
pub fn shake() { @current.scene.shake() }
pub fn stop_shaking() { @current.scene.stop_shaking() }
pub fn draw_apart() { @current.scene.draw_apart() }
pub fn wiggle() { @current.scene.play.wiggle() }
pub fn yank() { @current.scene.play.yank() }
pub fn turn(angle: F64) { @current.scene.play.turn(angle) }
pub fn choose_route(chosen: Route) { @route = chosen }
pub fn press(place: Vector, zoom: F64) { @current.scene.press(place, zoom: zoom) }
pub fn drag(place: Vector) { @current.scene.drag(place) }
pub fn steer(end: End, direction: Vector) { @current.scene.steer(end, direction) }
pub fn release() { @current.scene.release() }

// The cord is kept at once as it will lie, so that a reload doesn't leave it partway.
pub fn undo() {
  claim saved.hang never called and saved.clear never called

  if not @can_undo { return }
  @current.scene.undo()
  saved.keep_cord(Snapshot(@current.scene))
}

pub fn advance(seconds: F64) {
  if not @current.scene.is_still() { move_cable(seconds) }

  // If the camera followed a knot that's being tugged, the pointer would run away with it.
  if @phase == :taut and @current.scene.is_gripped() { return }
  @frame = @frame.eased_toward(wanted_frame(), seconds)
}

fn move_cable(seconds: F64) {
  was_drawing = @phase == :drawing
  @current.scene.advance(seconds, @route)

  // A cord is only kept while it's in the pocket, so a pull leaves it as it lay when that began. A
  // knot from the board is taut all along, and leaves it alone.
  if @phase is :pocketed | :shaking { saved.keep_cord(Snapshot(@current.scene)) }
  if was_drawing and @phase == :taut {
    @current.jones = chart.polynomial_of(@cord)
    saved.hang(@cord)
    saved.forget_cord()
  }

  if @determinant is some(number) { @current.lists_seen.note(@passes, number) }
}

// The camera backs away to follow the ends, and then closes in on whatever is left between them.
fn wanted_frame() -> Frame {
  places = @cord.places()
  whole = camera.around(places, 150)
  match @phase {
    :pocketed | :shaking | :gliding => camera.on_pocket
    :drawing => whole
    :taut => camera.on_knot(places, @sightings, 50) else whole
  }
}

pub fn camera_for(width: F64, height: F64) -> Camera { Camera { frame: @frame, width, height } }

// Tags would bury a crowded tangle, so there only the picked crossing gets one.
fn tagged() -> List<Sighting> {
  most_crossings = match @phase {
    :pocketed | :gliding => 9
    :taut => 24
    else => 0
  }

  @sightings.filter(it => @sightings.size <= 2 * most_crossings or @picked == it.pass.crossing)
}

pub fn picture_for(width: F64, height: F64) -> Picture {
  Picture {
    camera: camera_for(width, height),
    cord: @cord,
    pocket_offset: @current.scene.pocket.offset,
    pocket_opacity: @current.scene.pocket_opacity(),
    tagged: tagged(),
    picked: @picked,
    dyed: if @shows_working and @phase == :taut {
      arcs.between_underpasses(@sightings, @cord.beads.size - 1)
    } else {
      []
    },
    shows_lesson: @current.scene.is_fresh,
    hand: @current.scene.threader(),
  }
}
