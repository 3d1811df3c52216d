// Numbers the crossings in the picture, and letters the arcs, to match the logbook.
import browser
import ../rules/crossings { Sighting }
import ../rules/space { Vector }
import ./arcs { Arc }
import ./camera { Camera }
import ./props
import ./strand { Pen }

data Tag { crossing: Int, target: Vector, place: Vector }

pub fn paint(pen: Pen, places: [Vector], sightings: [Sighting], lens: Camera, picked: Int?) {
  radius = set_font(pen, lens)
  for tag in lay_out(places, sightings, lens, radius) {
    is_picked = picked == tag.crossing
    color = if is_picked { "#ff8a70" } else { "#f0c568" }
    pen.begin_path()
    pen.move_to(tag.place.x, tag.place.y)
    pen.line_to(tag.target.x, tag.target.y)
    pen.stroke_style = color
    pen.line_width = if is_picked { 3.0 } else { 1.5 }
    pen.stroke()
    props.disc(pen, tag.place.x, tag.place.y, if is_picked { radius * 1.5 } else { radius }, color)
    pen.fill_style = "#2b2519"
    pen.fill_text("{tag.crossing}", tag.place.x, tag.place.y + 0.5)
  }
}

pub fn paint_letters(pen: Pen, places: [Vector], dyed: [Arc], lens: Camera) {
  radius = set_font(pen, lens)
  for arc in dyed {
    place = lens.to_screen(strand.curve_at(places, arc.label_at))
    props.disc(pen, place.x, place.y, radius, "#12223c")
    pen.fill_style = "hsl({arcs.hue(arc.number)} 80% 80%)"
    pen.fill_text(arcs.letter(arc.number), place.x, place.y + 0.5)
  }
}

// Returns the radius of a tag that the lettering fits in.
fn set_font(pen: Pen, lens: Camera) -> F64 {
  radius = (5.0 + 3.0 * lens.zoom()).clamp(7.0, 12.0)
  pen.font = "bold {radius * 1.2}px system-ui, sans-serif"
  pen.text_align = :center
  pen.text_baseline = :middle
  radius
}

// Each tag goes in one of the four angles at its crossing: a wide one, unless that's taken.
fn lay_out(places: [Vector], sightings: [Sighting], lens: Camera, radius: F64) -> List<Tag> {
  var tags = List<Tag>()
  for over in sightings.filter(it => it.pass.is_over) {
    crossing = over.pass.crossing
    under = sightings.first_where(it => it.pass.crossing == crossing and not it.pass.is_over)
      else panic("every crossing has two passes")
    (a, b) = (strand.heading_at(places, over.along), strand.heading_at(places, under.along))
    (wide, narrow) = if a.dot(b) > 0.0 { (a - b, a + b) } else { (a + b, a - b) }

    center = lens.to_screen(space.flat(over.place))
    distance = 8.0 * lens.zoom() + radius + 4.0
    choices = [wide, -wide, narrow, -narrow].map(it => center + it.normalize_or_zero() * distance)
    place = choices.first_where(it => tags.all(tag => (tag.place - it).length() > 2.0 * radius))
      else choices[0]
    tags.push(Tag { crossing, target: center.mix(place, 0.3), place })
  }

  tags
}
