// Examining something from the board, coming back, and taking a fresh cord.
import test_tabs { css, wait }
import ./activities { Activity, begin, let_go }
import ./helpers { crossing_list, follow_lesson, lesson_list, open_page, shows_lesson }

with test_tabs

test "examining knots hangs nothing, and gives the person's own cord back untouched" {
  set_time_limit(3m)
  tab = open_page()
  follow_lesson(tab)
  tab.click("Examine Figure-eight")
  expect tab.texts(css("#determinant, #crossing-count")) == ["5", "4 crossings"]
  tab.click("Examine Reef")
  wait(500ms)
  expect tab.texts(css("#matches h2, #matches .name"))
    == ["Possible match", "Stevedore 6₁", "Granny 3₁#3₁", "Reef 3₁#3₁*"]
  tab.click("Back to my cord")
  expect crossing_list(tab) == lesson_list
  expect tab.texts(css("#determinant, #tally")) == ["?", "0 of 18 knots matched in 0 pulls"]
}

test "a double click on the way back doesn't throw the person's cord away" {
  set_time_limit(3m)
  tab = open_page()
  follow_lesson(tab)
  tab.click("Examine Reef")
  tab.double_click("Back to my cord")
  expect crossing_list(tab) == lesson_list
}

test "a knot that's taken down comes into view, even on a phone that's held sideways" {
  set_time_limit(3m)
  (width, height) = each((800, 360), (390, 700), (1280, 800))
  tab = open_page()
  tab.resize(width, height)
  tab.click("Examine Reef")
  stage = tab.bounding_box(css("#cable"))
  expect 0.0 <= stage.y and stage.y + stage.height * 0.75 <= F64(height)
  expect tab.is_focused(css("#controls"))
}

test "a fresh cord asks first, whatever is being done to a tangle, and a no keeps it" {
  set_time_limit(5m)
  (activity, tab) = (each(Activity.all), open_page())
  follow_lesson(tab)
  begin(tab, activity)
  wait(200ms)
  expect crossing_list(tab) != ""
  tab.press_in("Fresh cord", "enter")
  expect tab.is_visible("Throw this tangle away?")
  let_go(tab, activity)
  tab.click("Cancel")
  expect crossing_list(tab) != "" and not shows_lesson(tab)
  expect tab.is_visible("Stop shaking") == (activity == :shaken)
}
