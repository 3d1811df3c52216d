import test_tabs { css, wait }
import vectors { vec3 }
import ./helpers {
  canvas, crossing_list, earbud, follow_lesson, lesson_list, on_canvas, open_page, point, pull,
}

with test_tabs

test "following the dotted line ties an overhand, which hangs under 3" {
  set_time_limit(3m)
  tab = open_page()
  follow_lesson(tab)
  expect crossing_list(tab) == lesson_list
  pull(tab)
  expect crossing_list(tab) == "under 1, over 2, under 3, over 1, under 2, over 3"
  expect tab.texts(css("#determinant, #crossing-count")) == ["3", "3 crossings"]
  expect tab.texts(css("#matches h2, #matches .name")) == ["Possible match", "Overhand 3₁"]
  expect tab.texts(css("#number-3 .exhibit")) == ["Overhand 3₁", "Yours"]
}

test "the route can be chosen by its button or its key" {
  set_time_limit(3m)
  tab = open_page()
  tab.click("Over")
  follow_lesson(tab)
  expect crossing_list(tab) == "under 1, under 2, over 1, over 2"
  tab.click("Fresh cord")
  tab.click("Throw it away")
  tab.press("u")
  follow_lesson(tab)
  expect crossing_list(tab) == "over 1, over 2, under 1, under 2"
}

test "an arrow key leads the earbud, until it's let go or the focus leaves" {
  set_time_limit(3m)
  tab = open_page()
  tab.focus(canvas())
  tab.key_down("up")
  wait(550ms)
  if each(true, false) { tab.key_up("up") } else { tab.focus("Fresh cord") }
  wait(2s)
  expect crossing_list(tab) == "under 1, over 1"
}

test "a second finger doesn't take the earbud from the first" {
  set_time_limit(3m)
  tab = open_page()
  (start, goal) = (on_canvas(tab, earbud()), on_canvas(tab, vec3(-40, -120, 0)))
  tab.finger_down(canvas(), start.x, start.y)
  tab.finger_down(canvas(), 30, 30, finger: 2)
  tab.finger_move(canvas(), 60, 400, finger: 2)
  tab.finger_up(finger: 2)
  tab.finger_move(canvas(), goal.x, goal.y)
  wait(1s)
  expect crossing_list(tab) == "under 1, over 1" and tab.count(css(".held")) == 1
  tab.cancel_touch()
  expect tab.count(css(".held")) == 0
}

test "waggling the pocket by hand tangles the cable" {
  set_time_limit(3m)
  tab = open_page()
  point(tab, vec3(150, 150, 0))
  tab.pointer_down()
  for i in 0..16 {
    point(tab, vec3(if i % 2 == 0 { 70.0 } else { 230.0 }, 150, 0))
    wait(200ms)
  }

  tab.pointer_up()
  expect tab.count(css(".passes li")) >= 4
}

test "an arrow key doesn't take the earbud from the pointer" {
  set_time_limit(3m)
  tab = open_page()
  point(tab, earbud())
  tab.pointer_down()
  tab.press("left")
  wait(300ms)
  point(tab, vec3(-40, -120, 0))
  wait(1s)
  expect crossing_list(tab) == "under 1, over 1"
}

test "a pocket that was held when its cord was set aside has been let go when it comes back" {
  set_time_limit(3m)
  tab = open_page()
  tab.finger_down(canvas(), 600, 400)
  tab.finger_move(canvas(), 600, 570)
  tab.press_in("Examine Reef", "enter")
  tab.finger_up()
  tab.click("Back to my cord")
  wait(3s)
  top_seam = on_canvas(tab, vec3(0, -215, 0))
  expect tab.color_at(canvas(), top_seam.x, top_seam.y).a == 255
}
