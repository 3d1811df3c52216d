import test_tabs { css, wait }
import ./helpers { canvas, crossing_list, follow_lesson, open_page }

with test_tabs

test "Shift and an arrow lead the plug, even if Shift is let go first" {
  set_time_limit(3m)
  tab = open_page()
  tab.press_in(canvas(), "u")
  tab.key_down("shift")
  tab.key_down("right")
  tab.key_up("shift")
  tab.key_down("down")
  wait(650ms)
  for key in ["right", "down"] { tab.key_up(key) }
  expect crossing_list(tab) == "under 1, over 1"
}

test "the up and down arrows turn a taut knot over and back" {
  set_time_limit(3m)
  tab = open_page()
  tab.press_in("Examine Overhand", "enter")
  for (key, first_pass) in [("up", "under 1"), ("down", "over 1")] {
    for _ in 0..12 { tab.press_in(canvas(), key) }
    wait(4s)
    expect tab.texts(css(".passes li:first-child")) == [first_pass]
  }
}

test "the arrows pick each crossing in the list, until the focus leaves it" {
  set_time_limit(3m)
  tab = open_page()
  follow_lesson(tab)
  tab.press_in("Fresh cord", "tab")
  tab.press("right")
  expect tab.texts(css(".picked")) == ["under 1", "over 1"]
  tab.press("right")
  expect tab.texts(css(".picked")) == ["over 2", "under 2"]
  tab.press("left")
  expect tab.texts(css(".picked")) == ["under 1", "over 1"]
  tab.press("tab")
  expect tab.count(css(".picked")) == 0
}

test "the keys can pick just what the pointer can" {
  set_time_limit(3m)
  tab = open_page()
  tab.click("Examine {each("Overhand", "Reef", "Seven-seven")}")
  var by_pointer = Set<List<Text>>(), by_keys = Set<List<Text>>()
  count = tab.count(css(".passes li"))
  for place in 1..=count {
    tab.hover(css(".passes li:nth-child({place})"))
    by_pointer.add(tab.texts(css(".picked")))
  }

  tab.hover(canvas())
  for _ in 0..count {
    tab.press_in(css(".passes"), "right")
    by_keys.add(tab.texts(css(".picked")))
  }

  expect by_keys == by_pointer and by_keys.size == count / 2
}
