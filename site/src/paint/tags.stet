// Numbers the crossings in the picture, and letters the arcs, to match the logbook.
import browser
import math { tau }
import vectors { vec3 }
import ../rules/crossings { Sighting }
import ../rules/space { Vector }
import ./arcs { Arc }
import ./camera { Camera }
import ./props
import ./strand { Pen }

const picked_scale = 1.5

data Tag { crossing: Int, target: Vector, place: Vector }

pub fn paint(
  pen: Pen,
  places: [Vector],
  sightings: [Sighting],
  dyed: [Arc],
  lens: Camera,
  picked: Int?,
) {
  radius = set_font(pen, lens)
  letters = letter_places(places, dyed, lens)
  tags = lay_out(places, sightings, letters, lens, radius)

  // The lines go first, so that none is drawn across a number or a letter.
  for tag in tags {
    pen.begin_path()
    pen.move_to(tag.place.x, tag.place.y)
    pen.line_to(tag.target.x, tag.target.y)
    pen.stroke_style = color(picked == tag.crossing)
    pen.line_width = if picked == tag.crossing { 3.0 } else { 1.5 }
    pen.stroke()
  }

  for i, arc in dyed { paint_letter(pen, arc, letters[i], radius) }
  for tag in tags {
    is_picked = picked == tag.crossing
    size = if is_picked { radius * picked_scale } else { radius }
    props.disc(pen, tag.place.x, tag.place.y, size, color(is_picked))
    pen.fill_style = "#2b2519"
    pen.fill_text("{tag.crossing}", tag.place.x, tag.place.y + 0.5)
  }
}

fn color(is_picked: Bool) -> Str {
  if is_picked { "#ff8a70" } else { "#f0c568" }
}

fn letter_places(places: [Vector], dyed: [Arc], lens: Camera) -> List<Vector> {
  dyed.map(arc => lens.to_screen(strand.curve_at(places, arc.label_at)))
}

fn paint_letter(pen: Pen, arc: Arc, place: Vector, radius: F64) {
  props.disc(pen, place.x, place.y, radius, "#12223c")
  pen.fill_style = "hsl({arcs.hue(arc.number)} 80% 80%)"
  pen.fill_text(arcs.letter(arc.number), place.x, place.y + 0.5)
}

fn radius_for(lens: Camera) -> F64 { (5.0 + 3.0 * lens.zoom()).clamp(7.0, 12.0) }

// Returns the radius of a tag that the lettering fits in.
fn set_font(pen: Pen, lens: Camera) -> F64 {
  radius = radius_for(lens)
  pen.font = "bold {radius * 1.2}px system-ui, sans-serif"
  pen.text_align = :center
  pen.text_baseline = :middle
  radius
}

// Each tag goes in one of the four angles at its crossing: a wide one, unless a letter or another
// tag has taken that. If all four are taken, it goes in the nearest place that isn't.
fn lay_out(
  places: [Vector],
  sightings: [Sighting],
  letters: [Vector],
  lens: Camera,
  radius: F64,
) -> List<Tag> {
  claim every i, tag in result {
    every j in 0..i { not are_too_close(result[j].place, tag.place, radius) }
  }

  claim every tag in result {
    every letter in letters { not are_too_close(letter, tag.place, radius) }
  }

  var tags = List<Tag>()
  for over in sightings.filter(it => it.pass.is_over) {
    crossing = over.pass.crossing
    under = sightings.first_where(it => it.pass.crossing == crossing and not it.pass.is_over)
      else panic("every crossing has two passes")
    (a, b) = (strand.heading_at(places, over.along), strand.heading_at(places, under.along))
    (wide, narrow) = if a.dot(b) > 0.0 { (a - b, a + b) } else { (a + b, a - b) }

    center = lens.to_screen(space.flat(over.place))
    distance = 8.0 * lens.zoom() + radius + 4.0
    choices = [wide, -wide, narrow, -narrow].map(it => center + it.normalize_or_zero() * distance)
    place = choices.first_where(it => is_free(it, tags, letters, radius))
      else free_place_around(center, distance, tags, letters, lens, radius)
    target = center + space.limited(place - center, 0.3 * distance)
    tags.push(Tag { crossing, target, place })
  }

  tags
}

// There's room for a tag to be picked, so that picking one moves nothing.
fn are_too_close(a: Vector, b: Vector, radius: F64) -> Bool {
  space.flat(a - b).length() <= (1.0 + picked_scale) * radius
}

fn is_free(place: Vector, tags: [Tag], letters: [Vector], radius: F64) -> Bool {
  not tags.any(tag => are_too_close(tag.place, place, radius))
    and not letters.any(letter => are_too_close(letter, place, radius))
}

// Searches wider and wider rings. In each, it takes the free place that's nearest the canvas's
// middle, to keep the tag in view.
fn free_place_around(
  center: Vector,
  nearest: F64,
  tags: [Tag],
  letters: [Vector],
  lens: Camera,
  radius: F64,
) -> Vector {
  claim is_free(result, tags, letters, radius)

  middle = vec3(lens.width, lens.height, 0) / 2.0
  var distance = nearest
  loop {
    ring =
      compass.map(it => center + it * distance).filter(it => is_free(it, tags, letters, radius))
    if ring.min_by(it => space.flat(it - middle).length()) is some(place) { return place }
    distance += radius
  }
}

const compass: List<Vector> = List.filled_by(16, i => {
  angle = F64(i) / 16.0 * tau
  vec3(angle.cos(), angle.sin(), 0)
})
