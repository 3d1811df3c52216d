// Paints one frame of the scene.
import browser
import vectors { vec3 }
import ../motion/threader { Threader }
import ../rules/cord { Cord }
import ../rules/crossings { Sighting }
import ../rules/space { Vector }
import ./arcs { Arc }
import ./camera { Camera }
import ./hints
import ./props
import ./strand { Pen }
import ./tags

// All that a frame depends on, so that one which hasn't changed needn't be painted.
pub data Picture {
  camera: Camera,
  cord: Cord,
  pocket_offset: Vector,
  pocket_opacity: F64,
  tagged: List<Sighting>,
  picked: Int?,
  dyed: List<Arc>,
  shows_lesson: Bool,
  hand: Threader?,
}

pub fn Picture.paint(self, pen: Pen) {
  places = @cord.places()
  through(pen, @camera, () => {
    props.paint_pocket(pen, @pocket_offset, @pocket_opacity)
    @paint_cable(pen, places, enlargement(@camera))
    if @shows_lesson { hints.paint_lesson(pen) }
  })

  tags.paint(pen, places, @tagged, @dyed, @camera, @picked)
  if @hand is some(hand) {
    hints.paint_hand(pen, @camera.to_screen(places[hand.end]), hand.is_over)
  }

  if @pocket_opacity == 0.0 and @camera.zoom() > 0.8 { @paint_overview(pen, places) }
}

// From far away, the plug and the earbud are painted this many times too large, so that they show.
fn enlargement(lens: Camera) -> F64 { max(1.0, 0.6 / lens.zoom()) }

// Gives a camera that fits the whole cable in the strip, and a scale for the plug and the earbud,
// which are only enlarged as far as there's room.
fn fit_strip(places: [Vector], width: F64) -> (Camera, F64) {
  margin = props.end_reach + 4.0
  frame = camera.Frame {
    ..camera.around(places, 150),
    height: camera.around(places, margin).height,
  }

  strip = Camera { frame, width, height: width / 14.0 }
  room = min(strip.room_around(places[0]), strip.room_around(places[places.size - 1]))
  (strip, (room / margin).clamp(1.0, enlargement(strip)))
}

// In a close-up the ends are out of sight, so the whole cable is shown small along the bottom.
fn Picture.paint_overview(self, pen: Pen, places: [Vector]) {
  (strip, end_scale) = fit_strip(places, @camera.width)
  pen.save()
  pen.translate(0, @camera.height - strip.height)
  pen.begin_path()
  pen.rect(0, 0, strip.width, strip.height)
  pen.clip()
  pen.fill_style = "rgb(10 20 38 / 0.7)"
  pen.fill()
  through(pen, strip, () => @paint_cable(pen, places, end_scale))
  pen.restore()
}

fn Picture.paint_cable(self, pen: Pen, places: [Vector], end_scale: F64) {
  look = strand.Look { ..strand.earphone, dyed: @dyed }
  strand.paint(pen, places, look, end => props.paint_end(pen, places, end, end_scale))
}

pub fn through(pen: Pen, lens: Camera, paint: fn()) {
  origin = lens.to_screen(vec3(0, 0, 0))
  pen.save()
  pen.translate(origin.x, origin.y)
  pen.scale(lens.zoom(), lens.zoom())
  paint()
  pen.restore()
}
