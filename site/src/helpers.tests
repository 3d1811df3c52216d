import json
import test_tabs { BrowserTab, css, open_tab, wait }
import vectors { vec3 }
import ./motion/pocket
import ./motion/scene { Scene }
import ./motion/snapshot { Snapshot }
import ./motion/specimens
import ./paint/camera { Camera }
import ./rules/space { Point, Vector }
import ./rules/collection { Collection }
import ./rules/cord { Cord }
import ./rules/crossings
import ./rules/knots { Knot }

// What the page kept of a cord with 544 crossings, which took three minutes to weave in circles.
pub const dense_tangle: Str = embed "motion/dense_tangle.json"

pub fn open_page() -> BrowserTab {
  tab = open_tab("/")
  tab.set_frame_rate(20)
  tab
}

pub fn pull(tab: BrowserTab) {
  tab.click("Pull the ends apart")
  wait(7s)
}

// Hangs two figure-eights, and a row of three overhands, which isn't in the table.
pub fn stock_board(tab: BrowserTab) {
  var board = Collection {}
  board.hang(specimens.tie(:figure_eight))
  board.hang(specimens.tie(:figure_eight))
  board.hang(specimens.plaited([[3], [3], [3]]))
  tab.store(:local, "board", json.encode(board))
}

// Hangs each cord in turn on the board that's saved, as a pull in another tab would.
pub fn hang(tab: BrowserTab, cords: [Cord]) {
  var board = json.decode<Collection>(tab.stored(:local, "board") else "\{}")
  for cord in cords { board.hang(cord) }
  tab.store(:local, "board", json.encode(board))
}

pub fn canvas() -> Text { css("#cable") }

// Where a place in the pocket is on the canvas.
pub fn on_canvas(tab: BrowserTab, place: Vector) -> Vector {
  box = tab.bounding_box(canvas())
  Camera { frame: camera.on_pocket, width: box.width, height: box.height }.to_screen(place)
}

pub fn point(tab: BrowserTab, place: Vector) {
  spot = on_canvas(tab, place)
  tab.point_at(canvas(), spot.x, spot.y)
}

pub fn earbud() -> Vector { pocket.fresh_coil().places().reversed()[0] }

// This draws the whole line in no time, so the earbud has to follow the trail.
pub fn follow_lesson(tab: BrowserTab) {
  point(tab, earbud())
  tab.pointer_down()
  for place in pocket.first_lesson { point(tab, place) }
  tab.pointer_up()
  wait(2s)
}

// The crossing list that following the dotted line gives, with Weave.
pub const lesson_list = "under 1, over 2, over 1, under 2"

// This looks for the dotted line's arrowhead, which is painted over the cable.
pub fn shows_lesson(tab: BrowserTab) -> Bool {
  wait(100ms)
  tip = on_canvas(tab, pocket.first_lesson[pocket.first_lesson.size - 1] + vec3(0.0, -2, 0))
  pixel = tab.color_at(canvas(), tip.x, tip.y)
  (pixel.r, pixel.g, pixel.b) == (255, 156, 133)
}

pub fn crossing_list(tab: BrowserTab) -> Text { tab.texts(css(".passes li")).join(", ") }

// What the tab has in storage for a reload, if anything.
pub fn kept_snapshot(tab: BrowserTab) -> Snapshot? {
  json.decode<Snapshot>(try tab.stored(:session, "pocket"))
}

pub fn kept_beads(tab: BrowserTab) -> List<Point>? { kept_snapshot(tab)?.beads }

pub const too_tight = "This tangle is too tight to pull apart."

// How a specimen comes to rest once it's examined, at the frame rate that `open_page` sets.
pub fn settled_specimen(knot: Knot) -> Cord {
  var scene = Scene.holding(specimens.tie(knot)) else panic("its ends aren't clear")
  while not scene.is_still() { scene.advance(0.05, :weave) }
  scene.cable.cord
}

// How a canvas of this size shows a taut cord, once the camera has closed in.
pub fn close_up(cord: Cord, width: F64, height: F64) -> Camera {
  places = cord.places()
  frame = camera.on_knot(places, crossings.record(cord), 50) else camera.around(places, 150)
  Camera { frame, width, height }
}
