// The cable that's being worked on.
import ./motion/scene { End, Scene }
import ./motion/snapshot { Snapshot }
import ./motion/threader { Route }
import ./paint/arcs
import ./paint/camera { Camera, Frame }
import ./paint/picture { Picture }
import ./rules/chart { Chart }
import ./rules/cord { Cord }
import ./rules/crossings { Sighting }
import ./rules/polynomial { Polynomial }
import ./rules/space { Vector }
import ./rules/survey { Survey }
import ./saved

var current = kept_scene() else fresh_scene()
var frame = camera.on_pocket
pub var lists_seen = Survey()
pub var route = Route.weave
pub var shows_working = false

// The second check is made once, as the cord comes taut or as it was saved. This is none until
// then, and stays none if the cord was too tangled.
pub var jones: Polynomial? = none

// While something from the board is on the bench, the person's own cord waits here.
var set_aside: (Scene, Survey, Polynomial?)? = none
pub var borrowed: Text? = none

// The crossing that the pointer or the keys have chosen in the logbook.
pub var picked: Int? = none

pub live phase = @current.phase()
pub live is_fresh = @current.is_fresh
pub live is_too_tight = @current.is_too_tight
pub live is_in_hand = @current.is_in_hand()
pub live can_undo = @current.can_undo()
live cord = @current.cable.cord
live charted = Chart(@cord)
live sightings = @charted.sightings
live list = @charted.list
pub live passes = @list.passes
pub live hands = crossings.hands(@cord, @sightings)

// This is worked out afresh whenever the list changes, so it's seen to survive, and not made to.
pub live determinant = if @phase == :taut { some(@list.determinant()) } else { none }

// The logbook's number is never stale, and is the one that the board would hang this cord under.
tested claim if @phase == :taut {
  @determinant == chart.determinant_of(@current.cable.cord)
} else {
  @determinant is none
}

// The polynomial that was found is still the cord's own, however that has moved since.
tested claim if @jones is some(found) {
  @phase == :taut and (chart.polynomial_of(@current.cable.cord) else found) == found
}

fn new_seed() -> Int { Random.below(1_000_000_000) }
fn fresh_scene() -> Scene { Scene(new_seed()) }
fn kept_scene() -> Scene? { (try saved.kept_cord()).resumed(new_seed()) }

pub fn has_unhung_tangle() -> Bool {
  // Whatever is being done to a cord that has a crossing, it counts until it's taut. So does one
  // that will have a crossing when it arrives from a glide.
  spec is_tangled = crossings.record((old @current).cable.cord).size > 0
  spec will_be = (old @current).destination() is some(goal) and crossings.record(goal).size > 0
  claim result == (@current.phase() != :taut and (is_tangled or will_be))

  if @current.destination() is some(goal) and not crossings.record(goal).is_empty() { return true }
  @phase != :taut and not @passes.is_empty()
}

fn lay_out(take scene: Scene, take lists: Survey, take found: Polynomial?) {
  (@current, @lists_seen, @jones) = (scene, lists, found)
  @picked = none
}

pub fn start_over() {
  lay_out(fresh_scene(), Survey(), none)
  saved.forget_cord()
}

pub fn borrow(title: Str, exhibit: Cord) {
  held = Scene.holding(exhibit) else return
  @current.release()
  if @set_aside is none { @set_aside = (@current, @lists_seen, @jones) }
  lay_out(held, Survey(), chart.polynomial_of(exhibit))
  @borrowed = title
  Window.focus("controls")
  Window.scroll("html", 0, 0)
}

pub fn put_back() {
  (own, lists, found) = @set_aside.take() else return
  lay_out(own, lists, found)
  @borrowed = none
}

// A matrix that goes from under the pointer doesn't hear it leave.
pub fn show_working(is_shown: Bool) {
  @shows_working = is_shown
  @picked = none
}

pub fn pick(crossing: Int?) { @picked = crossing }
pub fn shake() { @current.shake() }
pub fn stop_shaking() { @current.stop_shaking() }
pub fn draw_apart() { @current.draw_apart() }
pub fn wiggle() { @current.play.wiggle() }
pub fn yank() { @current.play.yank() }
pub fn turn(angle: F64) { @current.play.turn(angle) }
pub fn choose_route(chosen: Route) { @route = chosen }
pub fn press(place: Vector, zoom: F64) { @current.press(place, zoom: zoom) }
pub fn drag(place: Vector) { @current.drag(place) }
pub fn steer(end: End, direction: Vector) { @current.steer(end, direction) }
pub fn release() { @current.release() }

// The cord is kept at once as it will lie, so that a reload doesn't leave it partway.
pub fn undo() {
  claim saved.hang never called and saved.clear never called

  if not @can_undo { return }
  @current.undo()
  saved.keep_cord(Snapshot(@current))
}

pub fn advance(seconds: F64) {
  if not @current.is_still() { move_cable(seconds) }

  // If the camera followed a knot that's being tugged, the pointer would run away with it.
  if @phase == :taut and @current.is_gripped() { return }
  @frame = @frame.eased_toward(wanted_frame(), seconds)
}

fn move_cable(seconds: F64) {
  was_drawing = @phase == :drawing
  @current.advance(seconds, @route)

  // A cord is only kept while it's in the pocket, so a pull leaves it as it lay when that began. A
  // knot from the board is taut all along, and leaves it alone.
  if @phase is :pocketed | :shaking { saved.keep_cord(Snapshot(@current)) }
  if was_drawing and @phase == :taut {
    @jones = chart.polynomial_of(@cord)
    saved.hang(@cord)
    saved.forget_cord()
  }

  if @determinant is some(number) { @lists_seen.note(@passes, number) }
}

// The camera backs away to follow the ends, and then closes in on whatever is left between them.
fn wanted_frame() -> Frame {
  places = @cord.places()
  whole = camera.around(places, 150)
  match @phase {
    :pocketed | :shaking | :gliding => camera.on_pocket
    :drawing => whole
    :taut => camera.on_knot(places, @sightings, 50) else whole
  }
}

pub fn camera_for(width: F64, height: F64) -> Camera { Camera { frame: @frame, width, height } }

// Tags would bury a crowded tangle, so there only the picked crossing gets one.
fn tagged() -> List<Sighting> {
  most_crossings = match @phase {
    :pocketed | :gliding => 9
    :taut => 24
    else => 0
  }

  @sightings.filter(it => @sightings.size <= 2 * most_crossings or @picked == it.pass.crossing)
}

pub fn picture_for(width: F64, height: F64) -> Picture {
  Picture {
    camera: camera_for(width, height),
    cord: @cord,
    pocket_offset: @current.pocket.offset,
    pocket_opacity: @current.pocket_opacity(),
    tagged: tagged(),
    picked: @picked,
    dyed: if @shows_working and @phase == :taut {
      arcs.between_underpasses(@sightings, @cord.beads.size - 1)
    } else {
      []
    },
    shows_lesson: @current.is_fresh,
    hand: @current.threader(),
  }
}
