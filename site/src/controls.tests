import test_tabs { css, wait }
import ./helpers { crossing_list, follow_lesson, lesson_list, open_page }

with test_tabs

test "pressing Enter twice on the way back doesn't throw the person's cord away" {
  set_time_limit(3m)
  tab = open_page()
  follow_lesson(tab)
  tab.click("Examine Reef")
  tab.focus("Back to my cord")
  for key in ["enter", "enter", "escape"] { tab.press(key) }
  expect crossing_list(tab) == lesson_list
}

test "on a phone, a second tap where the pull's button was doesn't throw the cord away" {
  set_time_limit(3m)
  tab = open_page()
  tab.resize(390, 700)
  follow_lesson(tab)
  (button, bar) = (tab.bounding_box("Pull the ends apart"), tab.bounding_box(css("#controls")))
  for _ in 0..2 {
    tab.finger_down(css("#controls"), button.x - bar.x + 40.0, button.y - bar.y + 20.0)
    tab.finger_up()
    wait(1s)
  }

  tab.press("escape")
  wait(6s)
  expect tab.texts(css("#determinant, .tag")) == ["3", "Yours"]
}

test "on a phone, all the pocket's controls are in view, and none touches another" {
  set_time_limit(3m)
  tab = open_page()
  tab.resize(390, 700)
  targets: List<Text> = [
    "Shake the pocket",
    "Pull the ends apart",
    css(".routes"),
    "Undo",
    "Fresh cord",
  ]
  boxes = targets.map(target => tab.bounding_box(target))
  for i, box in boxes {
    expect 0.0 < box.x and box.x + box.width < 390.0 and 0.0 < box.y and box.y + box.height < 700.0
    for earlier in boxes[..i] {
      expect earlier.x + earlier.width < box.x or earlier.y + earlier.height < box.y
    }
  }

  expect not tab.overflows_horizontally(css("html, .controls, .controls button"))
  canvas = tab.bounding_box(css("#cable"))
  expect (canvas.width, canvas.height) == (366.0, 390.0)
}

test "the route that was chosen outlasts a fresh cord, but not a reload" {
  set_time_limit(3m)
  tab = open_page()
  tab.click("Under")
  tab.click("Fresh cord")
  expect tab.texts(css(".routes [aria-pressed=true]")) == ["Under"]
  tab.reload()
  expect tab.texts(css(".routes [aria-pressed=true]")) == ["Weave"]
}
