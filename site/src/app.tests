import test_tabs { css, open_tab, wait }

with test_tabs

test "a shake ends by itself, or when it's stopped" {
  tab = open_tab("/")
  tab.set_frame_rate(20)
  tab.click("Shake the pocket")
  tab.click("Stop shaking")
  tab.click("Shake the pocket")
  wait(5s)
  expect tab.is_visible("Stop shaking")
  wait(2s)
  expect tab.is_visible("Shake the pocket")
}

test "pulling takes the pocket away, and a fresh cord brings it back" {
  tab = open_tab("/")
  tab.set_frame_rate(20)
  wait(100ms)
  expect tab.color_at(css("#cable"), 406, 500).a == 255
  tab.click("Pull the ends apart")
  wait(7s)
  expect tab.color_at(css("#cable"), 406, 330).a == 0
  tab.click("Fresh cord")
  wait(2s)
  expect tab.color_at(css("#cable"), 406, 500).a == 255
}

test "there's no determinant until the ends are apart, and an unshaken coil then gives 1" {
  tab = open_tab("/")
  tab.set_frame_rate(20)
  expect tab.texts(css("#determinant")) == ["?"]
  tab.click("Pull the ends apart")
  wait(1s)
  expect tab.texts(css("#determinant")) == ["?"]
  wait(6s)
  expect tab.texts(css("#determinant")) == ["1"]
  expect tab.texts(css("#crossing-count")) == ["0 crossings"]
  expect tab.texts(css("#matches h2, #matches .name")) == ["Possible match", "No knot 0₁"]
}
