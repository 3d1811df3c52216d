// Paints the pocket, and the plug and the earbud on the cable's ends.
import browser
import math { tau }
import ../motion/pocket
import ../rules/space { Vector }
import ./strand { Pen }

// No part of the plug or the earbud is this far from its bead, at a scale of 1.
pub const end_reach = 26.0

pub fn disc(pen: Pen, x: F64, y: F64, radius: F64, color: Str) {
  pen.begin_path()
  pen.arc(x, y, radius, 0, tau)
  pen.fill_style = color
  pen.fill()
}

// A rounded bar along the x axis.
fn bar(pen: Pen, from: F64, to: F64, height: F64, color: Str) {
  pen.begin_path()
  pen.round_rect(from, -height / 2.0, to - from, height, min(height, to - from) / 3.0)
  pen.fill_style = color
  pen.fill()
  pen.stroke()
}

pub fn paint_end(pen: Pen, places: [Vector], bead: Int, scale: F64) {
  (end, neck) = (places[bead], places[(bead - 1).abs()])
  pen.save()
  pen.translate(end.x, end.y)
  pen.rotate((end.y - neck.y).atan2(end.x - neck.x))
  pen.scale(scale, scale)
  pen.stroke_style = strand.earphone.edge
  pen.line_width = 1.1
  if bead == 0 { paint_plug(pen) } else { paint_earbud(pen) }
  pen.restore()
}

fn paint_plug(pen: Pen) {
  bar(pen, -4, 18, 6, "#e9c46a")
  for ring in [5.0, 10.0] { bar(pen, ring, ring + 1.0, 6, "#222") }
  bar(pen, -20, 0, 13, "#f4f6f9")
}

fn paint_earbud(pen: Pen) {
  bar(pen, -24, 0, 12, "#f4f6f9")
  disc(pen, 6, -13, 8.5, "#ef7b62")
  pen.stroke()
  disc(pen, 1, -2, 13, "#f4f6f9")
  pen.stroke()
  disc(pen, 1, -2, 5, "#c3cad4")
}

pub fn paint_pocket(pen: Pen, offset: Vector, opacity: F64) {
  pen.save()
  pen.global_alpha = opacity
  pen.translate(offset.x, offset.y)
  trace_pocket(pen, 1.055)
  pen.fill_style = "#3f6494"
  pen.stroke_style = "rgb(5 14 32 / 0.4)"
  pen.line_width = 7
  pen.stroke()
  pen.fill()
  paint_window(pen)
  paint_stitches(pen)
  pen.restore()
}

fn paint_window(pen: Pen) {
  glass = pen.create_linear_gradient(-240, -220, 240, 220)
  for (at, color) in [(0.0, "#1b3152"), (0.2, "#234068"), (0.205, "#182c4b"), (1.0, "#0e1b32")] {
    glass.add_color_stop(at, color)
  }

  trace_pocket(pen, 0.975)
  pen.fill_style = glass
  pen.fill()
}

fn paint_stitches(pen: Pen) {
  pen.set_line_dash([8, 5])
  pen.stroke_style = "#e8a548"
  pen.line_width = 2
  for scale in [1.0, 1.032] {
    trace_pocket(pen, scale)
    pen.stroke()
  }

  for corner in pocket.corners[..2] {
    for (radius, color) in [
      (11.0, "#5d2f14"), (9.5, "#d08a52"), (5.0, "#8a4a22"), (3.0, "#f3c49a"),
    ] {
      disc(pen, corner.x, corner.y, radius, color)
    }
  }
}

fn trace_pocket(pen: Pen, scale: F64) {
  corners = pocket.corners.map(corner => corner * scale)
  pen.begin_path()
  pen.move_to(0, corners[0].y)
  for i in 1..=corners.size {
    (corner, next) = (corners[i % corners.size], corners[(i + 1) % corners.size])
    pen.arc_to(corner.x, corner.y, next.x, next.y, 14)
  }

  pen.close_path()
}
