import json
import math { tau }
import test_tabs { BrowserTab, css, wait }
import vectors { vec3 }
import ./motion/scene { Scene }
import ./rules/collection { Collection }
import ./rules/cord { Cord }
import ./helpers { canvas, open_page }

with test_tabs

// It has over 40 crossings. Weaving and pulling it on the page would take a test several minutes.
fn woven_in_circles() -> Cord {
  var scene = Scene(1)
  scene.press(scene.cable.place(scene.cable.last()), 5.0)
  for frame in 0..600 {
    angle = F64(frame) / 60.0 * tau
    scene.drag(vec3(angle.cos(), angle.sin(), 0) * 40.0)
    scene.advance(1.0 / 60.0, :weave)
  }

  scene.draw_apart()
  while scene.phase() != :taut { scene.advance(1.0 / 60.0, :weave) }
  scene.cable.cord
}

// Whether the strip's cable is on a row of pixels, where 0 is the strip's top and 1 is its bottom.
// The close-up shows through the strip, but only dimly.
fn has_cable_at(tab: BrowserTab, share: F64) -> Bool {
  box = tab.bounding_box(canvas())
  y = box.height - 0.5 - (1.0 - share) * (box.width / 14.0 - 2.0)
  columns = List.filled_by(box.width.to_int_clamped(0, 2000) / 2, i => F64(2 * i))
  columns.any(x => tab.color_at(canvas(), x, y).r > 130)
}

test "a big knot comes down from the board with its number, and the strip shows all of it" {
  set_time_limit(10m)
  var board = Collection {}
  board.hang(woven_in_circles())
  number = "{board.finds[0].determinant}"
  tab = open_page()
  tab.store(:local, "board", json.encode(board))
  tab.reload()
  tab.click("Examine your cable with determinant {number}")
  wait(1s)
  for (width, height) in [(1280, 800), (390, 700)] {
    tab.resize(width, height)
    wait(100ms)
    expect tab.texts(css("#determinant")) == [number]
    expect [0.0, 0.5, 1.0].map(share => has_cable_at(tab, share)) == [false, true, false]
  }
}
