import test_tabs { BrowserTab, css, wait }
import vectors { vec3 }
import ./motion/pocket
import ./helpers { canvas, crossing_list, follow_lesson, on_canvas, open_page, pull }

with test_tabs

const woven = "under 1, over 2, over 1, under 2"

// This looks for the dotted line's arrowhead, which is painted over the cable.
fn shows_lesson(tab: BrowserTab) -> Bool {
  wait(100ms)
  tip = on_canvas(tab, pocket.first_lesson[pocket.first_lesson.size - 1] + vec3(0.0, -2, 0))
  pixel = tab.color_at(canvas(), tip.x, tip.y)
  (pixel.r, pixel.g, pixel.b) == (255, 156, 133)
}

fn has_fresh_coil(tab: BrowserTab) -> Bool { crossing_list(tab) == "" and shows_lesson(tab) }

test "a tangle outlasts reloads until it's pulled taut" {
  set_time_limit(3m)
  tab = open_page()
  follow_lesson(tab)
  wait(5s)
  for _ in 0..2 {
    tab.reload()
    expect crossing_list(tab) == woven and not shows_lesson(tab)
    expect tab.texts(css("#determinant, #tally")) == ["?", "0 of 11 numbers found in 0 pulls"]
  }

  pull(tab)
  expect tab.texts(css("#determinant, #tally")) == ["3", "1 of 11 numbers found in 1 pull"]
  tab.reload()
  expect has_fresh_coil(tab) and tab.texts(css("#tally")) == ["1 of 11 numbers found in 1 pull"]
}

test "a reload in the middle of a pull puts the cord back, and hangs nothing" {
  set_time_limit(3m)
  tab = open_page()
  follow_lesson(tab)
  tab.click("Pull the ends apart")
  wait(1s)
  tab.reload()
  expect crossing_list(tab) == woven and tab.is_visible("Shake the pocket")
  wait(10s)
  expect crossing_list(tab) == woven
  expect tab.texts(css("#tally")) == ["0 of 11 numbers found in 0 pulls"]
}

test "a reload keeps the cord that was waiting, but not one that was thrown away" {
  set_time_limit(3m)
  tab = open_page()
  follow_lesson(tab)
  tab.click("Examine Reef")
  wait(500ms)
  tab.reload()
  expect crossing_list(tab) == woven and tab.is_visible("Shake the pocket")
  tab.click("Fresh cord")
  tab.click("Throw it away")
  tab.reload()
  expect has_fresh_coil(tab)
}

test "each tab keeps its own cord" {
  set_time_limit(4m)
  (one, other) = (open_page(), open_page())
  follow_lesson(one)
  pull(other)
  for tab in [one, other] {
    tab.reload()
    expect tab.texts(css("#tally")) == ["1 of 11 numbers found in 1 pull"]
  }

  expect crossing_list(one) == woven and has_fresh_coil(other)
}
