import test_tabs { css, wait }
import ./helpers { follow_lesson, open_page, pull, stock_board }

with test_tabs

test "a shake ends by itself, or when it's stopped" {
  set_time_limit(3m)
  tab = open_page()
  tab.click("Shake the pocket")
  tab.click("Stop shaking")
  tab.click("Shake the pocket")
  wait(5s)
  expect tab.is_visible("Stop shaking")
  wait(2s)
  expect tab.is_visible("Shake the pocket")
}

test "pulling takes the pocket away, and a fresh cord brings it back" {
  set_time_limit(3m)
  tab = open_page()
  wait(100ms)
  expect tab.color_at(css("#cable"), 406, 500).a == 255
  tab.click("Pull the ends apart")
  wait(7s)
  expect tab.color_at(css("#cable"), 406, 330).a == 0
  tab.click("Fresh cord")
  wait(2s)
  expect tab.color_at(css("#cable"), 406, 500).a == 255
}

test "there's no determinant until the ends are apart, and an unshaken coil then gives 1" {
  set_time_limit(3m)
  tab = open_page()
  expect tab.texts(css("#determinant")) == ["?"]
  tab.click("Pull the ends apart")
  wait(1s)
  expect tab.texts(css("#determinant")) == ["?"]
  wait(6s)
  expect tab.texts(css("#determinant")) == ["1"]
  expect tab.texts(css("#crossing-count")) == ["0 crossings"]
  expect tab.texts(css("#matches h2, #matches .name")) == ["Possible match", "No knot 0₁"]
}

test "a wiggle and a yank change the list but not the determinant, and hang nothing more" {
  set_time_limit(4m)
  tab = open_page()
  follow_lesson(tab)
  pull(tab)
  var longest = 0
  for button in ["Wiggle it", "Yank it"] {
    tab.click(button)
    for _ in 0..15 {
      wait(150ms)
      longest = max(longest, tab.count(css(".passes li")))
      expect tab.texts(css("#determinant")) == ["3"]
    }
  }

  expect longest > 6 and tab.has_text(css("#survey"), "Every one gave 3.")
  expect tab.texts(css("#tally")) == ["1 of 18 knots matched in 1 pull"]
  tab.click("Fresh cord")
  expect tab.count(css("#survey")) == 0
}

test "the page fits a phone, even with a large matrix" {
  set_time_limit(3m)
  tab = open_page()
  tab.resize(340, 700)
  expect not tab.overflows_horizontally(css("html, .controls"))
  stock_board(tab)
  tab.click("Examine your cable with determinant 27")
  tab.click("Show the working")
  expect not tab.overflows_horizontally(css("html, .controls"))
}

test "random clicks and keys break nothing" {
  set_time_limit(5m)
  open_page().run_random_steps(30)
}
