import test_tabs { css, wait }
import ./rules/crossings
import ./helpers {
  canvas, close_up, crossing_list, follow_lesson, open_page, pull, settled_specimen, stock_board,
}

with test_tabs

test "a shake ends by itself, or when it's stopped" {
  set_time_limit(3m)
  tab = open_page()
  tab.click("Shake the pocket")
  tab.click("Stop shaking")
  tab.click("Shake the pocket")
  wait(5s)
  expect tab.is_visible("Stop shaking")
  wait(2s)
  expect tab.is_visible("Shake the pocket")
}

test "pulling takes the pocket away, and a fresh cord brings it back" {
  set_time_limit(3m)
  tab = open_page()
  wait(100ms)
  expect tab.color_at(css("#cable"), 406, 500).a == 255
  tab.click("Pull the ends apart")
  wait(7s)
  expect tab.color_at(css("#cable"), 406, 330).a == 0
  tab.click("Fresh cord")
  wait(2s)
  expect tab.color_at(css("#cable"), 406, 500).a == 255
}

test "there's no determinant until the ends are apart, and an unshaken coil then gives 1" {
  set_time_limit(3m)
  tab = open_page()
  expect tab.texts(css("#determinant")) == ["?"]
  tab.click("Pull the ends apart")
  wait(1s)
  expect tab.texts(css("#determinant")) == ["?"]
  wait(6s)
  expect tab.texts(css("#determinant")) == ["1"]
  expect tab.texts(css("#crossing-count")) == ["0 crossings"]
  expect tab.texts(css("#matches h2, #matches .name")) == ["Possible match", "No knot 0₁"]
}

test "a wiggle and a yank change the list but not the determinant, and hang nothing more" {
  set_time_limit(4m)
  tab = open_page()
  follow_lesson(tab)
  pull(tab)
  var longest = 0
  for button in ["Wiggle it", "Yank it"] {
    tab.click(button)
    for _ in 0..15 {
      wait(150ms)
      longest = max(longest, tab.count(css(".passes li")))
      expect tab.texts(css("#determinant")) == ["3"]
    }
  }

  expect longest > 6 and tab.has_text(css("#survey"), "Every one gave 3.")
  expect tab.texts(css("#tally")) == ["1 of 18 knots matched in 1 pull"]
  tab.click("Fresh cord")
  expect tab.count(css("#survey")) == 0
}

// The list is under 1, over 2, under 3, over 1, under 2, over 3, so the arcs are A, B, C and A.
test "the working shows an overhand's matrix" {
  set_time_limit(3m)
  tab = open_page()
  follow_lesson(tab)
  pull(tab)
  tab.click("Show the working")
  expect tab.texts(css("#working tr")) == ["A B C", "1 −1 −1 2", "2 −1 2 −1", "3 2 −1 −1"]
  expect tab.texts(css("#working tbody td:not(.struck)")) == ["−1", "2", "2", "−1"]
  expect tab.texts(css("#working b")) == ["3"]
}

// An overhand's matrix is symmetric, so it would look right with its rows shown as columns.
test "the working shows the matrix of the list beside it" {
  set_time_limit(3m)
  tab = open_page()
  tab.click("Examine Three-twist")
  tab.click("Show the working")
  expect crossing_list(tab)
    == "over 1, under 2, over 3, under 4, over 5, under 3, over 2, under 1, over 4, under 5"
  expect tab.texts(css("#working tr")) == [
    "A B C D E",
    "1 2 0 0 −1 −1",
    "2 −1 −1 0 2 0",
    "3 0 2 −1 −1 0",
    "4 0 −1 −1 0 2",
    "5 −1 0 2 0 −1",
  ]
}

test "at each crossing, the canvas shows the arc that the matrix says is on top" {
  set_time_limit(3m)
  tab = open_page()
  tab.click("Examine Overhand")
  tab.click("Show the working")
  wait(6s)
  expect tab.texts(css("#working tbody tr")) == ["1 2 −1 −1", "2 −1 −1 2", "3 −1 2 −1"]

  // The same knot is left to settle here, to find where its crossings are.
  (twin, box) = (settled_specimen(:overhand), tab.bounding_box(canvas()))
  lens = close_up(twin, box.width, box.height)
  colors = crossings.record(twin)[..3].map(it => {
    spot = lens.to_screen(it.place)
    pixel = tab.color_at(canvas(), spot.x, spot.y)
    strongest = max(pixel.r, max(pixel.g, pixel.b))
    if strongest == pixel.r { "red" } else if strongest == pixel.g { "green" } else { "blue" }
  })

  // A is blue, B is red and C is green.
  expect colors == ["blue", "green", "red"]
}

test "the page fits a phone, even with a large matrix" {
  set_time_limit(3m)
  tab = open_page()
  tab.resize(340, 700)
  expect not tab.overflows_horizontally(css("html, .controls"))
  stock_board(tab)
  tab.click("Examine your cable with determinant 27")
  tab.click("Show the working")
  expect not tab.overflows_horizontally(css("html, .controls"))
}

test "random clicks and keys break nothing" {
  set_time_limit(5m)
  open_page().run_random_steps(30)
}
