import test_tabs { css, open_tab, wait }

with test_tabs

test "a shake ends by itself, or when it's stopped" {
  tab = open_tab("/")
  tab.set_frame_rate(20)
  tab.click("Shake the pocket")
  tab.click("Stop shaking")
  tab.click("Shake the pocket")
  wait(5s)
  expect tab.is_visible("Stop shaking")
  wait(2s)
  expect tab.is_visible("Shake the pocket")
}
