import json
import math { tau }
import test_tabs { BrowserTab, css, wait }
import ./motion/scene { Scene }
import ./motion/scripted
import ./paint/arcs
import ./paint/strand
import ./rules/collection { Collection }
import ./rules/cord { Cord }
import ./rules/crossings
import ./rules/knots { Knot }
import ./helpers { canvas, close_up, open_page, settled_specimen }

with test_tabs

// It has over 40 crossings. Weaving and pulling it on the page would take a test several minutes.
fn woven_in_circles() -> Cord {
  var scene = Scene(1)
  scripted.weave_in_circles(edit scene, 40.0, 10)
  scene.draw_apart()
  while scene.phase() != :taut { scripted.run(edit scene, 1) }
  scene.cable.cord
}

// Whether the strip's cable is on a row of pixels, where 0 is the strip's top and 1 is its bottom.
// The close-up shows through the strip, but only dimly.
fn has_cable_at(tab: BrowserTab, share: F64) -> Bool {
  box = tab.bounding_box(canvas())
  y = box.height - 0.5 - (1.0 - share) * (box.width / 14.0 - 2.0)
  columns = List.filled_by(box.width.to_int_clamped(0, 2000) / 2, i => F64(2 * i))
  columns.any(x => tab.color_at(canvas(), x, y).r > 130)
}

test "a big knot comes down from the board with its number, and the strip shows all of it" {
  set_time_limit(10m)
  var board = Collection {}
  board.hang(woven_in_circles())
  number = "{board.finds[0].determinant}"
  tab = open_page()
  tab.store(:local, "board", json.encode(board))
  tab.reload()
  tab.click("Examine your cable with determinant {number}")
  wait(1s)
  for (width, height) in [(1280, 800), (390, 700)] {
    tab.resize(width, height)
    wait(100ms)
    expect tab.texts(css("#determinant")) == [number]
    expect [0.0, 0.5, 1.0].map(share => has_cable_at(tab, share)) == [false, true, false]
  }
}

test "on a phone, each specimen's letters are painted whole" {
  set_time_limit(10m)
  (knot, tab) = (each(Knot.all), open_page())
  tab.resize(390, 700)
  tab.click("Examine {knot.title}")
  tab.click("Show the working")
  wait(6s)

  // The same knot is left to settle here, to find where its letters are.
  (twin, box) = (settled_specimen(knot), tab.bounding_box(canvas()))
  (places, sightings) = (twin.places(), crossings.record(twin))
  lens = close_up(twin, box.width, box.height)

  // Each letter is on a dark disc, where a tag would show as gold.
  for arc in arcs.between_underpasses(sightings, places.size - 1) {
    spot = lens.to_screen(strand.curve_at(places, arc.label_at))
    rim = List.filled_by(8, i => {
      angle = F64(i) / 8.0 * tau
      pixel = tab.color_at(canvas(), spot.x + 6.0 * angle.cos(), spot.y + 6.0 * angle.sin())
      (pixel.r, pixel.g, pixel.b)
    })

    expect rim.has((18, 34, 60)) and not rim.has((240, 197, 104))
  }
}
