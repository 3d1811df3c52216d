// Which part of the world a canvas shows.
import vectors { vec3 }
import ../rules/crossings { Sighting }
import ../rules/space { Vector }

// The least that has to be in view. A canvas of another shape shows more.
pub data Frame { center: Vector, width: F64, height: F64 }
pub Frame is vector

pub const on_pocket = Frame { center: vec3(0, 4, 0), width: 590, height: 560 }

pub fn around(places: [Vector], margin: F64) -> Frame {
  var low = places[0], high = places[0]
  for place in places { (low, high) = (low.min(place), high.max(place)) }
  Frame {
    center: low.mix(high, 0.5),
    width: high.x - low.x + 2.0 * margin,
    height: high.y - low.y + 2.0 * margin,
  }
}

// Frames the cord from its first crossing to its last, or returns none if it has none.
pub fn on_knot(places: [Vector], sightings: [Sighting], margin: F64) -> Frame? {
  first = (try sightings.first()).along.to_int_clamped(0, places.size - 2)
  last = (try sightings.last()).along.to_int_clamped(0, places.size - 2)
  around(places[first..last + 2], margin)
}

pub fn Frame.eased_toward(self, goal: Frame, seconds: F64) -> Frame {
  gap = goal - self
  if gap.center.length() + gap.width.abs() + gap.height.abs() < 0.1 { return goal }
  goal - gap * (-4.5 * seconds).exp()
}

// A frame as it's fitted to a canvas, whose size is in CSS pixels.
pub data Camera { frame: Frame, width: F64, height: F64 }

pub fn Camera.zoom(self) -> F64 { min(@width / @frame.width, @height / @frame.height) }

pub fn Camera.to_screen(self, place: Vector) -> Vector {
  (place - @frame.center) * @zoom() + vec3(@width, @height, 0) / 2.0
}

pub fn Camera.to_world(self, x: F64, y: F64) -> Vector {
  space.flat(@frame.center) + vec3(x - @width / 2.0, y - @height / 2.0, 0) / @zoom()
}

// How far a place is from the canvas's nearest edge, in the world's units.
pub fn Camera.room_around(self, place: Vector) -> F64 {
  spot = @to_screen(place)
  min(min(spot.x, @width - spot.x), min(spot.y, @height - spot.y)) / @zoom()
}

test "a frame is centered on its canvas, and fills the tighter dimension" {
  camera = Camera { frame: around([vec3(0, 0, 0), vec3(80, 30, 0)], 10), width: 400, height: 100 }
  expect camera.to_screen(vec3(0, 0, 0)) == vec3(120.0, 20, 0)
  expect camera.to_world(120, 20) == vec3(0.0, 0, 0)
}
