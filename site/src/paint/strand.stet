// Paints a cord as a smooth curve, with nearer parts over farther ones.
import browser
import vectors { vec3 }
import ../rules/space { Vector }
import ./arcs { Arc }

pub type Pen = CanvasRenderingContext2D

pub data Look {
  width: F64,
  edge: Text,
  body: Text,
  shine: Text,
  is_twisted: Bool = false,
  dyed: List<Arc> = [],
}

pub const earphone = Look { width: 10.0, edge: "#3d4a5c", body: "#d5dbe3", shine: "#ffffff" }

pub const manila = Look {
  width: 13.0,
  edge: "#4a3014",
  body: "#c79a56",
  shine: "#ebcb8f",
  is_twisted: true,
}

// The place on the curve that's `along` links from the first bead. It rounds off each bead's
// corner.
pub fn curve_at(places: [Vector], along: F64) -> Vector {
  last = places.size - 1
  bead = along.round().to_int_clamped(0, last)
  past = along.clamp(0.0, F64(last)) - F64(bead)
  here = places[bead]
  if bead == 0 { return here.mix(places[1], past) }
  if bead == last { return here.mix(places[last - 1], -past) }

  (entry, exit, t) = (here.mix(places[bead - 1], 0.5), here.mix(places[bead + 1], 0.5), past + 0.5)
  entry.mix(here, t).mix(here.mix(exit, t), t)
}

// The way that the curve runs on the screen.
pub fn heading_at(places: [Vector], along: F64) -> Vector {
  space.flat(curve_at(places, along + 0.1) - curve_at(places, along - 0.1)).normalize_or_zero()
}

// A stretch of cord that stays at one depth, and so can't cross itself.
data Run { from: F64, to: F64, depth: Int }

fn runs_from_back(places: [Vector]) -> List<Run> {
  var runs = List<Run>()
  for half in 0..2 * (places.size - 1) {
    from = F64(half) / 2.0
    depth = (curve_at(places, from + 0.25).z / 4.0).round().to_int_clamped(-9999, 9999)
    if runs.last()?.depth == depth {
      runs[runs.size - 1].to = from + 0.5
    } else {
      runs.push(Run { from, to: from + 0.5, depth })
    }
  }

  runs.sorted_by(run => run.depth)
}

// `paint_end` is given each end's bead, when it's that end's turn by depth.
pub fn paint(pen: Pen, places: [Vector], look: Look, paint_end: fn(Int)) {
  whole = Run { from: 0.0, to: F64(places.size - 1), depth: 0 }
  stroke(pen, places, whole, "rgb(0 0 0 / 0.16)", look.width * 1.1, shift: look.width * 0.35)

  runs = runs_from_back(places)
  first_end = runs.find_last_where(run => run.from < 1.5)
  last_end = runs.find_last_where(run => run.to > whole.to - 1.5)

  // Each coat reaches a little past the one below, which hides the joins between runs.
  for i, run in runs {
    stroke(pen, places, run, "rgb(4 10 24 / 0.25)", look.width * 1.3)
    stroke(pen, places, run.reaching(0.02, whole), look.edge, look.width)
    if look.dyed.is_empty() { coat(pen, places, run, whole, look) }
    for arc in look.dyed {
      coat(pen, places, run, Run { ..run, from: arc.from, to: arc.to }, dye(arc))
    }

    if look.is_twisted { paint_twist(pen, places, run, look.width) }
    if first_end == i { paint_end(0) }
    if last_end == i { paint_end(places.size - 1) }
  }
}

// Colors as much of a run as lies within `part`.
fn coat(pen: Pen, places: [Vector], run: Run, part: Run, look: Look) {
  stroke(pen, places, run.reaching(0.25, part), look.body, look.width * 0.8)
  stroke(
    pen,
    places,
    run.reaching(0.6, part),
    look.shine,
    look.width * 0.36,
    shift: look.width * -0.09,
  )
}

fn Run.reaching(self, reach: F64, within: Run) -> Run {
  Run { ..self, from: max(@from - reach, within.from), to: min(@to + reach, within.to) }
}

fn dye(arc: Arc) -> Look {
  hue = arcs.hue(arc.number)
  Look { ..earphone, body: "hsl({hue} 65% 64%)", shine: "hsl({hue} 80% 80%)" }
}

// Draws the slanting grooves between a rope's yarns.
fn paint_twist(pen: Pen, places: [Vector], run: Run, width: F64) {
  var along = run.from - 0.5
  pen.begin_path()
  while along <= run.to + 0.5 {
    (middle, heading) = (curve_at(places, along), heading_at(places, along))
    slant = (heading + vec3(-heading.y, heading.x, 0)) * (width * 0.38)
    pen.move_to(middle.x - slant.x, middle.y - slant.y)
    pen.line_to(middle.x + slant.x, middle.y + slant.y)
    along += 0.5
  }

  pen.stroke_style = "#85602c"
  pen.line_width = 1.3
  pen.stroke()
}

fn stroke(pen: Pen, places: [Vector], run: Run, color: Str, width: F64, shift: F64 = 0.0) {
  if run.from >= run.to { return }
  var along = run.from, start = curve_at(places, along) + shift
  pen.begin_path()
  pen.move_to(start.x, start.y)
  while along < run.to {
    next = min((along + 0.5).floor() + 0.5, run.to)
    end = curve_at(places, next) + shift
    control = (curve_at(places, (along + next) / 2.0) + shift) * 2.0 - start.mix(end, 0.5)
    pen.quadratic_curve_to(control.x, control.y, end.x, end.y)
    (along, start) = (next, end)
  }

  pen.stroke_style = color
  pen.line_width = width
  pen.stroke()
}
