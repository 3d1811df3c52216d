// Paints a knot by itself, as it hangs on the board.
import browser
import ../rules/cord { Cord }
import ../rules/crossings
import ./camera { Camera, Frame }
import ./picture
import ./strand { Look, Pen }

pub fn paint(pen: Pen, cord: Cord, look: Look, width: F64, height: F64) {
  places = cord.places()
  knot = camera.on_knot(places, crossings.record(cord), 22)
    else camera.around([places[places.size / 2]], 0)
  frame = Frame { ..knot, width: max(knot.width * 1.07, 230.0) }
  picture.through(
    pen,
    Camera { frame, width, height },
    () => strand.paint(pen, places, look, _ => {}),
  )
  fade_sides(pen, width, height)
}

// The tails run out of the picture, and would look cut off.
fn fade_sides(pen: Pen, width: F64, height: F64) {
  fade = pen.create_linear_gradient(0, 0, width, 0)
  for (at, color) in [(0.0, "#0000"), (0.08, "#000"), (0.92, "#000"), (1.0, "#0000")] {
    fade.add_color_stop(at, color)
  }

  pen.global_composite_operation = :destination_in
  pen.fill_style = fade
  pen.fill_rect(0, 0, width, height)
}
