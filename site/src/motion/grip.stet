// What a person has hold of, and all the tolerances of the press that takes hold of it. Here `zoom`
// is how many of the screen's pixels make a unit.
import ../rules/space { Vector }
import ./cable { Cable }
import ./threader { Route, Threader }

// A press takes hold of a bead from as far away as these two together.
const reach_units = 14.0
const reach_pixels = 24.0

// A pointer may wander this far while it clicks an end. That's three, and room for rounding.
const click_slop_pixels = 3.25

// A pocket that's dragged no further than this has only been clicked, perhaps to give it the focus.
const least_waggle_units = 10.0

// Once an end is let go, it has this long to finish its trail.
const grace_seconds = 2.0

// An end's `grace_left` is none until it's let go.
pub type Grip =
  | nothing
  | cloth(start: Vector, now: Vector)
  | end(hand: Threader, grace_left: F64?)
  | strand(bead: Int, goal: Vector)
  | air(last: Vector)

// What a press takes hold of while the cable is in the pocket.
pub fn Grip.in_pocket(cable: Cable, place: Vector, zoom: F64) -> Grip {
  end = within_reach(cable, [0, cable.last()], place, zoom) else return :cloth(place, place)
  :end(Threader { end, pressed_at: place, slop: click_slop_pixels / zoom }, none)
}

// What a press takes hold of once the cable is taut.
pub fn Grip.on_knot(cable: Cable, place: Vector, zoom: F64) -> Grip {
  beads = List.filled_by(cable.last() + 1, i => i)
  bead = within_reach(cable, beads, place, zoom) else return :air(place)
  :strand(bead, place)
}

fn within_reach(cable: Cable, beads: [Int], place: Vector, zoom: F64) -> Int? {
  bead = try beads.min_by(it => space.flat(cable.place(it) - place).length())
  reach = reach_units + reach_pixels / zoom
  if space.flat(cable.place(bead) - place).length() <= reach { bead } else { none }
}

pub fn Grip.is_waggling(self) -> Bool {
  self is :cloth(start, now) and (now - start).length() > least_waggle_units
}

// An end that has been let go is still gripped while it finishes its trail, but it isn't in hand.
pub fn Grip.is_in_hand(self) -> Bool { self is not :nothing | :end(_, some(_)) }

pub fn Grip.release(edit self) {
  if edit self is :end(_, grace_left) { grace_left = grace_seconds } else { self = :nothing }
}

// Chooses an end's side for the next frame. One that has been let go is dropped once it has
// finished its trail, or run out of grace.
pub fn Grip.guide_end(edit self, cable: Cable, seconds: F64, route: Route) {
  if edit self is :end(hand, grace_left) {
    hand.choose_side(cable, route)
    left = grace_left else return
    grace_left = left - seconds
    if left <= 0.0 or hand.has_caught_up(cable) { self = :nothing }
  }
}
