// Two hands that draw the cable's ends apart, and then hold it taut.
import vectors { vec3 }
import ./cable { Cable, step_seconds }
import ./contacts

const full_pull = 80_000.0

// A hand that's dragged this near the middle braces itself, so the cable can't be crushed flat.
const bracing_distance = 450.0

// A dense tangle is too short to reach that far, so bracing adds at most this many full pulls.
const most_bracing = 1.5

// An end's tail may be too short to clear the tangle. After this long, the hands tuck in any loops
// that still stick out past them.
const tucking_after_seconds = 2.0

// Once the cable will go no further, the hands ease off, and the knot opens enough to be read.
const easing_seconds = 1.6
const eased_share = 0.27

pub type Haul {
  // This is 1 if the last bead goes to the right, and -1 if it goes to the left.
  side: F64,
  pub readonly seconds: F64 = 0.0,
  widest: F64 = 0.0,
  seconds_stalled: F64 = 0.0,
  seconds_eased: F64 = 0.0,
}

// Each end goes to the side that it's already nearer.
pub fn Haul.new(cable: Cable) -> Haul {
  Haul { side: if cable.place(0).x < cable.place(cable.last()).x { 1.0 } else { -1.0 } }
}

// Takes over a cable whose ends are already held apart.
pub fn Haul.finished(cable: Cable) -> Haul {
  require cable.cord.is_held

  Haul { ..Haul(cable), seconds: 10.0, seconds_eased: easing_seconds }
}

pub fn Haul.is_easing(self) -> Bool { @seconds_eased > 0.0 }
pub fn Haul.is_taut(self) -> Bool { @seconds_eased >= easing_seconds }

// `strength` is 1 for an ordinary pull, and `roll` is the angle that a knot is turned to.
pub fn Haul.step(edit self, edit cable: Cable, strength: F64 = 1.0, roll: F64 = 0.0) {
  claim cable.follows(old cable)

  // The hands don't ease off, and so the cable isn't taut, until they hold both ends.
  claim if @is_easing() and not old @is_easing() { cable.cord.is_held }
  claim if old @is_taut() { @is_taut() }

  @seconds += step_seconds
  steady(edit cable, roll)
  @pull(edit cable, 0, -@side, strength)
  @pull(edit cable, cable.last(), @side, strength)

  cable.hold()
  stiffness = min(0.02 + 0.08 * @seconds, 0.22)
  is_tucking = not cable.cord.is_held and @seconds > tucking_after_seconds
  before = cable.cord.places()
  cable.step(stiffness, (edit places) => if is_tucking {
    contacts.push_on_hands(before, edit places)
  })

  span = (cable.place(cable.last()).x - cable.place(0).x).abs()
  @seconds_stalled += step_seconds
  if span > @widest + 4.0 { (@widest, @seconds_stalled) = (span, 0.0) }
  if @is_easing() or (cable.cord.is_held and @seconds_stalled > 0.5) {
    @seconds_eased += step_seconds
  }
}

// An end is first lifted off the tangle, so that it isn't dragged through a loop on its way out.
fn Haul.pull(self, edit cable: Cable, end: Int, side: F64, strength: F64) {
  (place, velocity) = (cable.place(end), cable.velocities[end])
  lift = 130.0 * (2.0 - @seconds).clamp(0.0, 1.0)
  guide = vec3(0, -place.y, lift - place.z) * 900.0 - vec3(0, velocity.y, velocity.z) * 60.0
  bracing = ((bracing_distance - place.x * side) / 30.0).clamp(0.0, most_bracing)
  share = if @is_easing() {
    strength * eased_share + bracing
  } else {
    strength * min(@seconds / 0.4, 1.0)
  }

  outward = full_pull * side * share - velocity.x * 60.0
  cable.velocities[end] += (vec3(outward, guide.y * min(@seconds, 1.0), guide.z)) * step_seconds
}

// Calms the cable, lays its loops flat, and eases them toward the middle.
fn steady(edit cable: Cable, roll: F64) {
  facing = vec3(0, -roll.sin(), roll.cos())
  for i in 1..cable.last() {
    (place, velocity) = (cable.place(i), cable.velocities[i])
    tangent = (cable.place(i + 1) - cable.place(i - 1)).normalize_or_zero()
    sideways = velocity - tangent * velocity.dot(tangent)
    flatten = facing * (-50.0 * place.dot(facing))
    gather = vec3(-12.0 * place.x * (1.0 - tangent.x.abs()), 0, 0)
    cable.velocities[i] += (flatten + gather - sideways * 6.0 - velocity * 0.8) * step_seconds
  }
}
