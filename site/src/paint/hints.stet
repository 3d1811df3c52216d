// Paints the marks that help someone to thread an end.
import browser
import math { tau }
import ../motion/pocket
import ../rules/space { Vector }
import ./strand { Pen }

const coral = "#ff9c85"

pub fn paint_lesson(pen: Pen) {
  pen.save()
  pen.begin_path()
  for i in 0..=8 * (pocket.first_lesson.size - 1) {
    place = strand.curve_at(pocket.first_lesson, F64(i) / 8.0)
    pen.line_to(place.x, place.y)
  }

  pen.stroke_style = coral
  pen.line_width = 3.5
  pen.line_cap = :round
  pen.set_line_dash([1, 8])
  pen.stroke()

  tip = pocket.first_lesson[pocket.first_lesson.size - 1]
  pen.begin_path()
  for (x, y) in [(-3.0, 7.0), (-5.0, -9.0), (9.0, -3.5)] { pen.line_to(tip.x + x, tip.y + y) }
  pen.fill_style = coral
  pen.fill()
  write(pen, "drag the", tip.x, tip.y + 22.0)
  write(pen, "earbud", tip.x, tip.y + 40.0)
  pen.restore()
}

// Rings the end that's held, and says which side it will pass the next strand on. The word is
// high enough to show above a finger.
pub fn paint_hand(pen: Pen, end: Vector, is_over: Bool) {
  pen.begin_path()
  pen.arc(end.x, end.y, 32, 0, tau)
  pen.stroke_style = coral
  pen.line_width = 2
  pen.stroke()
  write(pen, if is_over { "over" } else { "under" }, end.x, end.y - 46.0)
}

fn write(pen: Pen, words: Str, x: F64, y: F64) {
  pen.font = "italic bold 16px Georgia, 'Liberation Serif', serif"
  pen.text_align = :center
  pen.text_baseline = :middle
  pen.stroke_style = "#12223c"
  pen.line_width = 5
  pen.line_join = :round
  pen.stroke_text(words, x, y)
  pen.fill_style = coral
  pen.fill_text(words, x, y)
}
