import json
import test_tabs { BrowserTab, css, wait }
import ./motion/specimens
import ./rules/collection { Collection }
import ./helpers { follow_lesson, open_page, pull, stock_board }

with test_tabs

test "a pull hangs once, and is still there after a reload" {
  set_time_limit(3m)
  tab = open_page()
  expect tab.texts(css("#tally")) == ["0 of 18 knots matched in 0 pulls"]
  pull(tab)
  expect tab.texts(css(".current h3, .current .tag")) == ["1", "Yours"]
  tab.reload()
  expect tab.texts(css("#number-1 .tag")) == ["Yours"] and tab.count(css(".current")) == 0
  expect tab.texts(css("#tally")) == ["1 of 18 knots matched in 1 pull"]
}

test "a pull that's abandoned hangs nothing" {
  set_time_limit(3m)
  tab = open_page()
  follow_lesson(tab)
  tab.click("Pull the ends apart")
  wait(1s)
  tab.click("Fresh cord")
  tab.click("Throw it away")
  wait(6s)
  expect tab.texts(css("#tally")) == ["0 of 18 knots matched in 0 pulls"]
}

test "each cable hangs under its match, and one with no match has no name" {
  set_time_limit(3m)
  tab = open_page()
  stock_board(tab)
  expect tab.texts(css("#number-5 .peg"))
    == ["Figure-eight 4₁ Yours ×2", "Double overhand 5₁ Not tied yet"]
  expect tab.texts(css("#unnamed .exhibit")) == ["Determinant 27"]
  expect tab.texts(css("#tally")) == ["1 of 18 knots matched in 3 pulls"]
}

test "clearing the board asks first" {
  set_time_limit(3m)
  tab = open_page()
  stock_board(tab)
  tab.click("Clear the board")
  tab.click("Cancel")
  expect tab.count(css(".tag")) == 2
  tab.click("Clear the board")
  tab.click("Take them off")
  expect tab.count(css(".tag")) == 0 and tab.is_disabled("Clear the board")
}

test "a tangle that's beyond the table is offered no name" {
  set_time_limit(3m)
  tab = open_page()
  stock_board(tab)
  tab.click("Examine your cable with determinant 27")
  expect tab.texts(css("#determinant, #matches h2, #matches .name")) == ["27", "An unnamed tangle"]
}

fn first_pixels_beyond_table(tab: BrowserTab) -> List<Int> {
  picture = css("#unnamed .exhibit:first-of-type canvas")
  List.filled_by(30, i => tab.color_at(picture, F64(i) * 5.0, 45).a)
}

test "a new unnamed tangle gets its own picture, and not the one whose place it took" {
  set_time_limit(3m)
  tab = open_page()
  var hung = Collection {}
  for twists in [9, 5] {
    hung.hang(specimens.plaited([[5], [twists]]))
    tab.store(:local, "board", json.encode(hung))
  }

  shown = first_pixels_beyond_table(tab)
  tab.reload()
  expect first_pixels_beyond_table(tab) == shown and shown.has(255)
}

test "even the last specimen is soon painted" {
  set_time_limit(3m)
  tab = open_page()
  wait(500ms)
  picture = css("#number-15 .peg:last-child canvas")
  expect List.filled_by(30, i => tab.color_at(picture, F64(i) * 5.0, 45).a).has(255)
}

fn store_only(tab: BrowserTab, twists: [List<Int>]) {
  var hung = Collection {}
  hung.hang(specimens.plaited(twists))
  tab.store(:local, "board", json.encode(hung))
}

// A tab in the background may be frozen while another clears the board and fills the peg again.
test "a cord that takes another's peg and count gets its own picture" {
  set_time_limit(3m)
  tab = open_page()
  store_only(tab, [[5], [5]])
  store_only(tab, [[2, 2], [2, 2]])
  shown = first_pixels_beyond_table(tab)
  tab.reload()
  expect first_pixels_beyond_table(tab) == shown and shown.has(255)
}

test "a picture doesn't depend on what hung there before" {
  set_time_limit(5m)
  tangles: List<List<List<Int>>> = [[[5], [5]], [[2, 2], [5]], [[5], [7]]]
  tab = open_page()
  store_only(tab, tangles[each(0..3)])
  store_only(tab, tangles[each(0..3)])
  shown = first_pixels_beyond_table(tab)
  tab.reload()
  expect first_pixels_beyond_table(tab) == shown
}

test "two tabs that pull at once both hang their cords" {
  set_time_limit(4m)
  (one, other) = (open_page(), open_page())
  follow_lesson(one)
  one.click("Pull the ends apart")
  pull(other)
  for tab in [one, other] {
    expect tab.texts(css("#tally")) == ["2 of 18 knots matched in 2 pulls"]
  }
}
