import json
import test_tabs { BrowserTab, becomes_true, css, wait }
import vectors { vec3 }
import ./motion/pocket
import ./rules/space { Point, Vector }
import ./helpers {
  canvas, crossing_list, earbud, follow_lesson, kept_beads, kept_snapshot, lesson_list, on_canvas,
  open_page, point, pull, shows_lesson, stock_board, too_tight,
}

with test_tabs

const middle: Vector = vec3(0, 0, 0)

// The tab keeps its cord each time that it moves, and once more as it arrives from a glide. Until
// it has kept one, its cord is a fresh coil.
fn beads(tab: BrowserTab) -> List<Point> { kept_beads(tab) else pocket.fresh_coil().beads }

fn earbud_now(tab: BrowserTab) -> Vector { space.flat(beads(tab).reversed()[0].place()) }

fn shows_cable_at(tab: BrowserTab, place: Vector) -> Bool {
  spot = on_canvas(tab, place)
  tab.color_at(canvas(), spot.x, spot.y).b > 180
}

fn drag(tab: BrowserTab, from: Vector, to: Vector) {
  point(tab, from)
  tab.pointer_down()
  point(tab, to)
  wait(300ms)
  tab.pointer_up()
  wait(100ms)
}

test "a click isn't a stroke, and Undo glides a drag back to exactly where it began" {
  set_time_limit(3m)
  tab = open_page()
  expect tab.is_disabled("Undo")
  point(tab, earbud())
  tab.pointer_down()
  wait(100ms)
  tab.pointer_up()
  wait(200ms)
  expect tab.is_disabled("Undo")

  before = beads(tab)
  drag(tab, earbud(), middle)
  expect crossing_list(tab) == "" and shows_cable_at(tab, middle) and not shows_lesson(tab)
  tab.click("Undo")
  wait(500ms)
  expect shows_cable_at(tab, earbud().mix(middle, 0.5)) and not shows_cable_at(tab, middle)
  wait(600ms)
  expect not shows_cable_at(tab, earbud().mix(middle, 0.5)) and shows_cable_at(tab, earbud())
  wait(2s)
  expect beads(tab) == before and shows_lesson(tab) and tab.is_disabled("Undo")

  // The button had the focus as it was disabled, which mustn't leave the keys unheard.
  tab.press("o")
  expect tab.attribute("Over", "aria-pressed") == "true"
}

test "the list follows a slip back, a reload keeps it gone, and a pull can't be undone" {
  set_time_limit(4m)
  tab = open_page()
  tab.click("Over")
  follow_lesson(tab)
  var lists = Set<Text>()
  tab.press("ctrl+z")
  for _ in 0..25 {
    lists.add(crossing_list(tab))
    wait(50ms)
  }

  expect lists.keys() == ["under 1, under 2, over 1, over 2", "under 1, over 1", ""]
  expect shows_lesson(tab)
  tab.reload()
  expect crossing_list(tab) == "" and shows_lesson(tab) and beads(tab) == pocket.fresh_coil().beads
  expect tab.texts(css("#tally")) == ["0 of 18 knots matched in 0 pulls"]

  tab.click("Weave")
  follow_lesson(tab)
  pull(tab)
  board = tab.stored(:local, "board")
  tab.press("ctrl+z")
  wait(1500ms)
  expect tab.texts(css("#determinant, #tally")) == ["3", "1 of 18 knots matched in 1 pull"]
  expect tab.stored(:local, "board") == board and tab.stored(:session, "pocket") is none
}

test "taking back a touch of an arrow leaves the knot that was woven before it" {
  set_time_limit(4m)
  tab = open_page()
  follow_lesson(tab)
  wait(5s)
  before = beads(tab)
  tab.key_down("down")
  wait(100ms)
  tab.key_up("down")
  expect beads(tab) != before
  tab.click("Undo")
  wait(2s)
  expect beads(tab) == before and crossing_list(tab) == lesson_list
  expect not shows_lesson(tab) and not tab.is_disabled("Undo")
  pull(tab)
  expect tab.texts(css("#determinant")) == ["3"]
}

test "ten quick presses take back the last ten of eleven strokes" {
  set_time_limit(4m)
  tab = open_page()
  var starts = List<List<Point>>()
  for _ in 0..11 {
    starts.push(beads(tab))
    drag(tab, earbud_now(tab), earbud_now(tab) + vec3(8.0, 1, 0))
  }

  for _ in 0..10 { tab.click("Undo") }
  expect tab.is_disabled("Undo")
  wait(11s)
  expect beads(tab) == starts[1] and Set.of(starts).size == 11
  expect tab.is_disabled("Undo") and not tab.is_disabled("Shake the pocket")
}

test "Undo leaves a knot that's being examined alone, and still works afterwards" {
  set_time_limit(3m)
  tab = open_page()
  stock_board(tab)
  (board, tally) = (tab.stored(:local, "board"), tab.texts(css("#tally")))
  drag(tab, earbud(), middle)
  tab.click("Examine Reef")
  tab.press("ctrl+z")
  wait(1500ms)
  expect tab.texts(css("#determinant")) == ["9"] and tab.has_text(css(".hint"), "Reef")
  tab.click("Back to my cord")
  wait(2s)
  expect shows_cable_at(tab, middle)
  tab.click("Undo")

  // A glide waits too, while something is examined.
  wait(300ms)
  tab.click("Examine Reef")
  wait(1s)
  expect tab.texts(css("#determinant")) == ["9"]
  tab.click("Back to my cord")
  wait(2s)
  expect beads(tab) == pocket.fresh_coil().beads and shows_lesson(tab)
  expect tab.stored(:local, "board") == board and tab.texts(css("#tally")) == tally
}

type Upset = shake | waggle | fresh_cord | reload

test "a shake, a waggle, a fresh cord and a reload each forget the strokes" {
  set_time_limit(4m)
  (upset, tab) = (each(Upset.all), open_page())
  drag(tab, earbud(), middle)
  expect not tab.is_disabled("Undo")
  match upset {
    :shake => tab.click("Shake the pocket")
    :waggle => drag(tab, vec3(150, 150, 0), vec3(90, 150, 0))
    :fresh_cord => tab.click("Fresh cord")
    :reload => tab.reload()
  }

  wait(500ms)
  expect tab.is_disabled("Undo")
  if upset == :shake { wait(6s) }
  expect tab.is_disabled("Undo") and tab.is_visible("Shake the pocket")
}

test "nothing moves a gliding cord, and Undo does nothing while an end is held" {
  set_time_limit(3m)
  tab = open_page()
  drag(tab, earbud(), middle)
  plug = beads(tab)[0].place()
  tab.click("Undo")
  expect tab.is_disabled("Pull the ends apart") and tab.is_disabled("Shake the pocket")
  drag(tab, plug, middle)
  tab.key_down("up")
  wait(100ms)
  tab.key_up("up")
  wait(2s)
  expect beads(tab) == pocket.fresh_coil().beads and tab.is_disabled("Undo")

  drag(tab, earbud(), middle)
  tab.pointer_down()
  point(tab, vec3(30, 0, 0))
  wait(300ms)
  tab.press("ctrl+z")
  point(tab, vec3(30, 30, 0))
  wait(500ms)
  expect (earbud_now(tab) - vec3(30.0, 30, 0)).length() < 1.0
  tab.pointer_up()
  tab.click("Undo")
  wait(1500ms)
  expect earbud_now(tab).length() < 1.0 and not tab.is_disabled("Undo")
}

test "Ctrl+Z or Command+Z takes back one stroke however long it's held, and with Shift none" {
  set_time_limit(3m)
  tab = open_page()
  drag(tab, earbud(), middle)
  before = beads(tab)
  drag(tab, middle, vec3(30, 0, 0))
  modifier = each("ctrl", "meta")
  for key in ["z", "{modifier}+shift+z"] { tab.press(key) }
  tab.key_down(modifier)
  tab.key_down("z")
  tab.key_repeat("z")
  for key in ["z", modifier] { tab.key_up(key) }
  wait(2500ms)
  expect beads(tab) == before
}

test "a reload during a glide gives the cord as it would have arrived" {
  set_time_limit(3m)
  tab = open_page()
  follow_lesson(tab)
  tab.click("Undo")
  wait(each(0ms, 300ms))
  expect crossing_list(tab) != ""
  tab.reload()
  expect crossing_list(tab) == "" and shows_lesson(tab) and beads(tab) == pocket.fresh_coil().beads
}

test "Undo brings back a tangle that was too tight, but not the message" {
  set_time_limit(3m)
  tab = open_page()
  follow_lesson(tab)
  wait(5s)
  var kept = kept_snapshot(tab) else panic("no cord is kept")
  kept.is_too_tight = true
  tab.store(:session, "pocket", json.encode(kept))
  tab.reload()
  expect tab.is_visible(too_tight)

  drag(tab, earbud_now(tab), earbud_now(tab) + vec3(0.0, 30, 0))
  expect not tab.is_visible(too_tight) and beads(tab) != kept.beads
  tab.click("Undo")
  wait(2s)
  expect not tab.is_visible(too_tight) and beads(tab) == kept.beads
  tab.reload()
  expect not tab.is_visible(too_tight) and crossing_list(tab) == lesson_list
}

// Weaves the dotted line, and then drags the plug until the knot has slid out.
fn slide_knot_out(tab: BrowserTab) {
  follow_lesson(tab)
  expect crossing_list(tab) == lesson_list
  point(tab, beads(tab)[0].place())
  tab.pointer_down()
  point(tab, pocket.corners[0])
  expect becomes_true(5s, () => crossing_list(tab) == "")
  wait(500ms)
  tab.pointer_up()
}

test "a fresh cord asks before it throws away the knot that Undo is bringing back" {
  set_time_limit(4m)
  tab = open_page()
  slide_knot_out(tab)
  tab.click("Undo")
  expect crossing_list(tab) == ""
  tab.click("Fresh cord")
  expect tab.is_visible("Throw this tangle away?")
  if each(true, false) {
    tab.click("Cancel")
    wait(2s)
    expect crossing_list(tab) == lesson_list
    pull(tab)
    expect tab.texts(css("#determinant")) == ["3"]
  } else {
    tab.click("Throw it away")
    wait(2s)
    expect crossing_list(tab) == "" and shows_lesson(tab)
    tab.reload()
    expect crossing_list(tab) == ""
      and shows_lesson(tab)
      and beads(tab) == pocket.fresh_coil().beads
  }
}

test "a fresh cord asks nothing during a glide that has no crossing at either end" {
  set_time_limit(3m)
  tab = open_page()
  drag(tab, earbud(), middle)
  tab.click("Undo")
  tab.click("Fresh cord")
  expect not tab.is_visible("Throw this tangle away?") and not tab.is_disabled("Shake the pocket")
  expect shows_lesson(tab) and beads(tab) == pocket.fresh_coil().beads
}

// Presses some pixels to the right of a place, moves by some more, and lets go.
fn slip(tab: BrowserTab, place: Vector, off_center: F64, pixels: Vector) {
  spot = on_canvas(tab, place) + vec3(off_center, 0, 0)
  tab.point_at(canvas(), spot.x, spot.y)
  tab.pointer_down()
  tab.point_at(canvas(), spot.x + pixels.x, spot.y + pixels.y)
  wait(200ms)
  tab.pointer_up()
  wait(200ms)
}

test "a click that's off an end's center and slips by a pixel isn't a stroke" {
  set_time_limit(3m)
  tab = open_page()
  slip(tab, each(earbud(), beads(tab)[0].place()), 5.0, vec3(1, 0, 0))
  expect tab.is_disabled("Undo")
}

test "after a drag and a click that slips, one Undo gives the fresh coil back" {
  set_time_limit(3m)
  cloth = vec3(150.0, 150, 0)
  (place, pixels) = each((middle, 1.0), (cloth, 5.0))
  tab = open_page()
  drag(tab, earbud(), middle)
  slip(tab, place, 5.0, vec3(pixels, 0, 0))
  expect not tab.is_disabled("Undo")
  tab.click("Undo")
  wait(2s)
  expect beads(tab) == pocket.fresh_coil().beads and shows_lesson(tab) and tab.is_disabled("Undo")
}

test "a click may slip by about three pixels of the screen, whatever size the pocket is drawn" {
  set_time_limit(4m)
  tab = open_page()
  (width, height) = each((320, 568), (1600, 1200))
  tab.resize(width, height)
  slip(tab, earbud(), -8.0, vec3(2, 2, 0))
  expect tab.is_disabled("Undo")
  slip(tab, earbud(), -8.0, vec3(3, 2, 0))
  expect not tab.is_disabled("Undo")
}
