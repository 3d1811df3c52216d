import test_tabs { css, wait }
import ./helpers { open_page }

with test_tabs

test "a shake ends by itself, or when it's stopped" {
  set_time_limit(3m)
  tab = open_page()
  tab.click("Shake the pocket")
  tab.click("Stop shaking")
  tab.click("Shake the pocket")
  wait(5s)
  expect tab.is_visible("Stop shaking")
  wait(2s)
  expect tab.is_visible("Shake the pocket")
}

test "pulling takes the pocket away, and a fresh cord brings it back" {
  set_time_limit(3m)
  tab = open_page()
  wait(100ms)
  expect tab.color_at(css("#cable"), 406, 500).a == 255
  tab.click("Pull the ends apart")
  wait(7s)
  expect tab.color_at(css("#cable"), 406, 330).a == 0
  tab.click("Fresh cord")
  wait(2s)
  expect tab.color_at(css("#cable"), 406, 500).a == 255
}

test "there's no determinant until the ends are apart, and an unshaken coil then gives 1" {
  set_time_limit(3m)
  tab = open_page()
  expect tab.texts(css("#determinant")) == ["?"]
  tab.click("Pull the ends apart")
  wait(1s)
  expect tab.texts(css("#determinant")) == ["?"]
  wait(6s)
  expect tab.texts(css("#determinant")) == ["1"]
  expect tab.texts(css("#crossing-count")) == ["0 crossings"]
  expect tab.texts(css("#matches h2, #matches .name")) == ["Possible match", "No knot 0₁"]
}
