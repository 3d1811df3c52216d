import test_tabs { css, wait }
import ./rules/crossings
import ./helpers {
  canvas, close_up, crossing_list, follow_lesson, open_page, pull, settled_specimen,
}

with test_tabs

// The list is under 1, over 2, under 3, over 1, under 2, over 3, so the arcs are A, B, C and A.
test "the working shows an overhand's matrix" {
  set_time_limit(3m)
  tab = open_page()
  follow_lesson(tab)
  pull(tab)
  tab.click("Show the working")
  expect tab.texts(css("#working tr")) == ["A B C", "1 −1 −1 2", "2 −1 2 −1", "3 2 −1 −1"]
  expect tab.texts(css("#working tbody td:not(.struck)")) == ["−1", "2", "2", "−1"]
  expect tab.texts(css("#working b")) == ["3"]
}

// An overhand's matrix is symmetric, so it would look right with its rows shown as columns.
test "the working shows the matrix of the list beside it" {
  set_time_limit(3m)
  tab = open_page()
  tab.click("Examine Three-twist")
  tab.click("Show the working")
  expect crossing_list(tab)
    == "over 1, under 2, over 3, under 4, over 5, under 3, over 2, under 1, over 4, under 5"
  expect tab.texts(css("#working tr")) == [
    "A B C D E",
    "1 2 0 0 −1 −1",
    "2 −1 −1 0 2 0",
    "3 0 2 −1 −1 0",
    "4 0 −1 −1 0 2",
    "5 −1 0 2 0 −1",
  ]
}

test "at each crossing, the canvas shows the arc that the matrix says is on top" {
  set_time_limit(3m)
  tab = open_page()
  tab.click("Examine Overhand")
  tab.click("Show the working")
  wait(6s)
  expect tab.texts(css("#working tbody tr")) == ["1 2 −1 −1", "2 −1 −1 2", "3 −1 2 −1"]

  // The same knot is left to settle here, to find where its crossings are.
  (twin, box) = (settled_specimen(:overhand), tab.bounding_box(canvas()))
  lens = close_up(twin, box.width, box.height)
  colors = crossings.record(twin)[..3].map(it => {
    spot = lens.to_screen(it.place)
    pixel = tab.color_at(canvas(), spot.x, spot.y)
    strongest = max(pixel.r, max(pixel.g, pixel.b))
    if strongest == pixel.r { "red" } else if strongest == pixel.g { "green" } else { "blue" }
  })

  // A is blue, B is red and C is green.
  expect colors == ["blue", "green", "red"]
}

test "the working gives each crossing's hand, and says why both ends are arc A" {
  set_time_limit(3m)
  tab = open_page()
  tab.click("Examine Reef")
  tab.click("Show the working")
  expect tab.texts(css(".hands li")) == ["1 +", "2 +", "3 +", "4 −", "5 −", "6 −"]
  expect tab.has_text(css("#ends"), "Both ends of the cord are arc A.")
  tab.hover(css(".hands li:last-child"))
  expect tab.texts(css(".picked b")) == ["6", "6"]
}

test "a crossing that was picked in a specimen's matrix isn't picked on the person's own cord" {
  set_time_limit(3m)
  tab = open_page()
  follow_lesson(tab)
  tab.click("Examine Reef")
  tab.click("Show the working")
  tab.hover(css("#working tbody tr:first-child"))
  expect tab.count(css(".picked")) == 2
  tab.press_in("Back to my cord", "enter")
  expect tab.count(css(".picked")) == 0
}

test "nothing stays picked, however the matrix goes from under the pointer" {
  set_time_limit(5m)
  tab = open_page()
  follow_lesson(tab)
  pull(tab)
  tab.click("Show the working")
  tab.hover(css("#working tbody tr:first-child"))
  expect tab.count(css(".picked")) == 2
  if each(true, false) {
    tab.press_in("Show the working", "left")
  } else {
    tab.press_in("Fresh cord", "enter")
    wait(3s)  // The camera has to get back to the pocket.
    follow_lesson(tab)
  }

  expect tab.count(css("#working, .picked")) == 0 and tab.count(css(".passes li")) > 0
}

test "a coil that falls out has nothing to work out, and the working stays chosen for the next" {
  set_time_limit(4m)
  tab = open_page()
  pull(tab)
  expect tab.texts(css(".hint"))
    == ["It all fell out. Pockets don’t tie a knot every time, so try a fresh cord."]
  tab.click("Show the working")
  expect tab.texts(css("#working > p:first-child"))
    == ["With fewer than two crossings there’s nothing to work out, and the determinant is 1."]

  tab.click("Fresh cord")
  wait(3s)  // The camera has to get back to the pocket.
  follow_lesson(tab)
  pull(tab)
  expect tab.texts(css("#working b")) == ["3"]
  expect tab.texts(css(".hint")) == ["Tug the cord, or drag up and down beside it to turn it."]
}
