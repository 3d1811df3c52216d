// A hand that leads one end through the pocket. The rest of the cable slides after it along its own
// track, as it does between two layers of cloth, so a loop stays where it was laid.
import vectors { vec3 }
import ../rules/crossings
import ../rules/space { Vector }
import ./cable { Cable, step_seconds }
import ./pocket { Pocket }

const top_speed = 380.0
const headroom = 17.0

pub table Route | label: Str {
  weave         | "Weave"
  over          | "Over"
  under         | "Under"
}

// A pointer leaves a trail for the end to follow, and the arrow keys give it a direction.
pub data Threader {
  end: Int,
  // Until a pointer has strayed more than `slop` from where it went down, it's only clicking.
  pressed_at: Vector = vec3(0, 0, 0),
  slop: F64 = 0.0,
  trail: List<Vector> = [],
  direction: Vector = vec3(0, 0, 0),
  is_over: Bool = true,
}

// A pointer can be quicker than the end. The end still goes the same way round, unless it has
// fallen very far behind.
pub fn Threader.lead_to(edit self, place: Vector) {
  @trail.push(place)
  if @trail.size > 120 { _ = @trail.remove(0) }
}

pub fn Threader.is_leading(self) -> Bool { @direction.length() > 0.0 or not @trail.is_empty() }

pub fn Threader.is_clicking(self, pointer: Vector) -> Bool {
  not @is_leading() and space.flat(pointer - @pressed_at).length() <= @slop
}

pub fn Threader.has_caught_up(self, cable: Cable) -> Bool {
  @trail.all(place => space.flat(place - cable.place(@end)).length() < 6.0)
}

// To weave, the end changes sides as soon as it's clear of the last strand that it passed.
pub fn Threader.choose_side(edit self, cable: Cable, route: Route) {
  if route != :weave {
    @is_over = route == :over
    return
  }

  sightings = crossings.record(cable.cord)
  latest = (if @end == 0 { sightings.first() } else { sightings.last() }) else return
  if space.flat(latest.place - cable.place(@end)).length() > 13.0 {
    @is_over = not latest.pass.is_over
  }
}

pub fn Threader.step(edit self, edit cable: Cable, pocket: Pocket) {
  claim cable.is_one_move_from(old cable)

  while @trail.size > 1 and space.flat(@trail[0] - cable.place(@end)).length() < 16.0 {
    _ = @trail.remove(0)
  }

  velocity = @hand_velocity(cable, pocket)
  behind = if @end == 0 { 1 } else { -1 }
  speed = max(space.flat(velocity).dot(forward(cable, @end, behind)), 0.0)
  for i in 0..=cable.last() {
    pressing = vec3(0, 0, -6.0 * cable.place(i).z)
    cable.velocities[i] = forward(cable, i, behind) * speed + pressing
  }

  held_at = cable.place(@end) + velocity * step_seconds
  cable.step(0.2 * min(velocity.length() / top_speed, 1.0), (edit places) => {
    places[@end] = held_at
    pocket.confine(edit places)
  })

  cable.stop()
}

fn Threader.hand_velocity(self, cable: Cable, pocket: Pocket) -> Vector {
  place = cable.place(@end)
  goal = @trail.first() else (place + @direction * 6.0)

  // The hand slows down until it has reached its side, or it would run into the next strand.
  climb = @passing_height(cable) - place.z
  most = if climb.abs() < 10.0 { top_speed } else { 200.0 }
  across = space.limited(space.flat(pocket.nearest_inside(goal) - place) * 24.0, most)
  across + vec3(0, 0, (climb * 40.0).clamp(-600.0, 600.0))
}

// How high the end has to be, or how low, to clear every strand that's near it.
fn Threader.passing_height(self, cable: Cable) -> F64 {
  side = if @is_over { 1.0 } else { -1.0 }
  var tallest = 0.0
  for i in 0..=cable.last() {
    is_near = space.flat(cable.place(i) - cable.place(@end)).length() < 30.0
    if is_near and (i - @end).abs() > 4 { tallest = max(tallest, cable.place(i).z * side) }
  }

  (tallest + headroom) * side
}

// Which way a bead slides. A plain difference of two beads would cut each corner, and shrink the
// loops, so this fits a cubic to four of them.
fn forward(cable: Cable, bead: Int, behind: Int) -> Vector {
  ahead = cable.place((bead - behind).clamp(0, cable.last()))
  after = cable.place((bead + behind).clamp(0, cable.last()))
  if bead < 2 or bead > cable.last() - 2 { return (ahead - after).normalize_or_zero() }

  beyond = cable.place(bead - 2 * behind)
  (ahead * 6.0 - beyond - cable.place(bead) * 3.0 - after * 2.0).normalize_or_zero()
}
