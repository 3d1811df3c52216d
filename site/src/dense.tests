// The page with a tangle that's packed solid.
import json
import test_tabs { BrowserTab, css, wait }
import vectors { vec3 }
import ./motion/snapshot { Snapshot }
import ./helpers {
  crossing_list, dense_tangle, kept_beads, open_page, point, shows_lesson, stock_board, too_tight,
}

with test_tabs

fn open_dense_tangle() -> BrowserTab {
  tab = open_page()
  stock_board(tab)
  tab.store(:session, "pocket", dense_tangle)
  tab.reload()
  expect tab.texts(css("#crossing-count")) == ["544 crossings"]
  tab
}

test "a very dense tangle outlasts a reload, as it was first kept and once it has been stirred" {
  set_time_limit(5m)
  tab = open_dense_tangle()
  board = tab.stored(:local, "board")
  point(tab, vec3(-150, -150, 0))
  tab.pointer_down()
  wait(100ms)
  tab.pointer_up()
  wait(5s)
  (beads, listed) = (kept_beads(tab) else panic("no cord is kept"), crossing_list(tab))
  expect beads != json.decode<Snapshot>(dense_tangle).beads
  tab.reload()
  expect kept_beads(tab) == beads and crossing_list(tab) == listed
  expect tab.stored(:local, "board") == board
}

test "a pull that jams gives up after 20 seconds, and gives the tangle back unhung" {
  set_time_limit(15m)
  tab = open_dense_tangle()
  (board, listed) = (tab.stored(:local, "board"), crossing_list(tab))
  tab.click("Pull the ends apart")
  wait(19900ms)
  expect tab.is_visible("Pulling…") and not tab.is_visible(too_tight)
  wait(200ms)
  for _ in 0..2 {
    expect tab.is_visible(too_tight) and tab.is_visible("Shake the pocket")
    wait(1s)
    expect crossing_list(tab) == listed and tab.is_disabled("Undo")
    expect kept_beads(tab) == json.decode<Snapshot>(dense_tangle).beads
    expect tab.texts(css("#determinant, #tally")) == ["?", "1 of 18 knots matched in 3 pulls"]
    expect tab.stored(:local, "board") == board
    tab.click("Fresh cord")
    tab.click("Cancel")
    expect tab.is_visible(too_tight)
    tab.reload()
  }

  tab.click("Examine Reef")
  expect not tab.is_visible(too_tight)
  tab.click("Back to my cord")
  expect tab.is_visible(too_tight)
  tab.click("Fresh cord")
  tab.click("Throw it away")
  expect crossing_list(tab) == "" and shows_lesson(tab) and not tab.is_visible(too_tight)
}
