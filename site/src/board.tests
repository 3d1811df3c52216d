import big { Integer }
import json
import random
import test_tabs { BrowserTab, css, wait }
import ./motion/specimens
import ./rules/collection { Collection, Find }
import ./rules/knots { Knot }
import ./helpers { crossing_list, follow_lesson, lesson_list, open_page, pull, stock_board }

with test_tabs

test "a pull hangs once, and is still there after a reload" {
  set_time_limit(3m)
  tab = open_page()
  expect tab.texts(css("#tally")) == ["0 of 18 knots matched in 0 pulls"]
  pull(tab)
  expect tab.texts(css(".current h3, .current .tag")) == ["1", "Yours"]
  tab.reload()
  expect tab.texts(css("#number-1 .tag")) == ["Yours"] and tab.count(css(".current")) == 0
  expect tab.texts(css("#tally")) == ["1 of 18 knots matched in 1 pull"]
}

test "a pull that's abandoned hangs nothing" {
  set_time_limit(3m)
  tab = open_page()
  follow_lesson(tab)
  tab.click("Pull the ends apart")
  wait(1s)
  tab.click("Fresh cord")
  tab.click("Throw it away")
  wait(6s)
  expect tab.texts(css("#tally")) == ["0 of 18 knots matched in 0 pulls"]
}

test "each cable hangs under its match, and one with no match has no name" {
  set_time_limit(3m)
  tab = open_page()
  stock_board(tab)
  expect tab.texts(css("#number-5 .peg"))
    == ["Figure-eight 4₁ Yours ×2", "Double overhand 5₁ Not tied yet"]
  expect tab.texts(css("#unnamed .exhibit")) == ["Determinant 27"]
  expect tab.texts(css("#tally")) == ["1 of 18 knots matched in 3 pulls"]
}

test "clearing the board asks first" {
  set_time_limit(3m)
  tab = open_page()
  stock_board(tab)
  tab.click("Clear the board")
  tab.click("Cancel")
  expect tab.count(css(".tag")) == 2
  tab.click("Clear the board")
  tab.click("Take them off")
  expect tab.count(css(".tag")) == 0 and tab.is_disabled("Clear the board")
}

test "a result still hangs if what was saved is damaged" {
  set_time_limit(3m)
  tab = open_page()
  tab.store(:local, "board", `{"finds": 7`)
  pull(tab)
  expect tab.texts(css("#number-1 .tag")) == ["Yours"]
  expect tab.stored(:local, "board.unread") == `{"finds": 7`
}

test "a cord that was saved under the wrong number isn't shown, and its peg can still be filled" {
  set_time_limit(3m)
  tab = open_page()
  beads = specimens.plaited([[3], [3], [3]]).beads
  forged = Collection { finds: [Find { determinant: Integer.from_int(3), times: 1, beads }] }
  tab.store(:local, "board", json.encode(forged))
  expect tab.texts(css("#number-3 .exhibit, .tag")) == ["Overhand 3₁"]
  tab.reload()
  expect tab.texts(css("#number-3 .exhibit, .tag")) == ["Overhand 3₁"]
  expect tab.texts(css("#tally")) == ["0 of 18 knots matched in 0 pulls"]

  follow_lesson(tab)
  pull(tab)
  tab.click("Examine your cable on the Overhand peg")
  expect tab.texts(css("#determinant")) == ["3"]
}

test "examining knots hangs nothing, and gives the person's own cord back untouched" {
  set_time_limit(3m)
  tab = open_page()
  follow_lesson(tab)
  tab.click("Examine Figure-eight")
  expect tab.texts(css("#determinant, #crossing-count")) == ["5", "4 crossings"]
  tab.click("Examine Reef")
  wait(500ms)
  expect tab.texts(css("#matches h2, #matches .name"))
    == ["Possible match", "Stevedore 6₁", "Granny 3₁#3₁", "Reef 3₁#3₁*"]
  tab.click("Back to my cord")
  expect crossing_list(tab) == lesson_list
  expect tab.texts(css("#determinant, #tally")) == ["?", "0 of 18 knots matched in 0 pulls"]
}

test "a tangle that's beyond the table is offered no name" {
  set_time_limit(3m)
  tab = open_page()
  stock_board(tab)
  tab.click("Examine your cable with determinant 27")
  expect tab.texts(css("#determinant, #matches h2, #matches .name")) == ["27", "An unnamed tangle"]
}

fn first_unnamed_pixels(tab: BrowserTab) -> List<Int> {
  picture = css("#unnamed .exhibit:first-of-type canvas")
  List.filled_by(30, i => tab.color_at(picture, F64(i) * 5.0, 45).a)
}

test "a new unnamed tangle gets its own picture, and not the one whose place it took" {
  set_time_limit(3m)
  tab = open_page()
  var hung = Collection {}
  for twists in [9, 5] {
    hung.hang(specimens.plaited([[5], [twists]]))
    tab.store(:local, "board", json.encode(hung))
  }

  shown = first_unnamed_pixels(tab)
  tab.reload()
  expect first_unnamed_pixels(tab) == shown and shown.has(255)
}

test "a double click on the way back doesn't throw the person's cord away" {
  set_time_limit(3m)
  tab = open_page()
  follow_lesson(tab)
  tab.click("Examine Reef")
  tab.double_click("Back to my cord")
  expect crossing_list(tab) == lesson_list
}

test "even the last specimen is soon painted" {
  set_time_limit(3m)
  tab = open_page()
  wait(500ms)
  picture = css("#number-15 .peg:last-child canvas")
  expect List.filled_by(30, i => tab.color_at(picture, F64(i) * 5.0, 45).a).has(255)
}

fn store_under_one(tab: BrowserTab, knot: Knot, times: Int) {
  find = Find { determinant: Integer.from_int(1), times, beads: specimens.tie(knot).beads }
  tab.store(:local, "board", json.encode(Collection { finds: [find] }))
}

test "a cord that was left out of the tally stays out of it when its peg is filled" {
  set_time_limit(3m)
  tab = open_page()
  store_under_one(tab, :overhand, 40)
  pull(tab)
  expect tab.texts(css(".tag, #tally")) == ["Yours", "1 of 18 knots matched in 1 pull"]
}

test "a board whose saved count is zero can still be cleared" {
  set_time_limit(3m)
  tab = open_page()
  store_under_one(tab, :unknot, 0)
  expect tab.is_enabled("Clear the board")
}

test "a huge saved count doesn't stop the page" {
  set_time_limit(3m)
  tab = open_page()
  store_under_one(tab, :unknot, Int.max_value())
  pull(tab)
  expect tab.texts(css("#determinant")) == ["1"]
}

fn store_only(tab: BrowserTab, twists: [List<Int>]) {
  var hung = Collection {}
  hung.hang(specimens.plaited(twists))
  tab.store(:local, "board", json.encode(hung))
}

// A tab in the background may be frozen while another clears the board and fills the peg again.
test "a cord that takes another's peg and count gets its own picture" {
  set_time_limit(3m)
  tab = open_page()
  store_only(tab, [[5], [5]])
  store_only(tab, [[2, 2], [2, 2]])
  shown = first_unnamed_pixels(tab)
  tab.reload()
  expect first_unnamed_pixels(tab) == shown and shown.has(255)
}

test "a picture doesn't depend on what hung there before" {
  set_time_limit(5m)
  tangles: List<List<List<Int>>> = [[[5], [5]], [[2, 2], [5]], [[5], [7]]]
  tab = open_page()
  store_only(tab, tangles[each(0..3)])
  store_only(tab, tangles[each(0..3)])
  shown = first_unnamed_pixels(tab)
  tab.reload()
  expect first_unnamed_pixels(tab) == shown
}

test "a knot that's taken down comes into view, even on a phone that's held sideways" {
  set_time_limit(3m)
  (width, height) = each((800, 360), (390, 700), (1280, 800))
  tab = open_page()
  tab.resize(width, height)
  tab.click("Examine Reef")
  stage = tab.bounding_box(css("#cable"))
  expect 0.0 <= stage.y and stage.y + stage.height * 0.75 <= F64(height)
  expect tab.is_focused(css("#controls"))
}

test "two tabs that pull at once both hang their cords" {
  set_time_limit(4m)
  (one, other) = (open_page(), open_page())
  follow_lesson(one)
  one.click("Pull the ends apart")
  pull(other)
  for tab in [one, other] {
    expect tab.texts(css("#tally")) == ["2 of 18 knots matched in 2 pulls"]
  }
}

fn board_text(entries: [Text]) -> Text { `{"finds":[` + entries.join(",") + `]}` }

fn three_knots() -> Collection {
  var board = Collection {}
  for knot in [Knot.overhand, :figure_eight, :reef] { board.hang(specimens.tie(knot)) }
  board
}

// Returns the text that it saved.
fn store_with_damage(tab: BrowserTab, position: Int) -> Text {
  var entries = three_knots().finds.map(it => json.encode(it))
  entries.insert(position, `{"determinant":7,"times":1,"beads":"oops"}`)
  text = board_text(entries)
  tab.store(:local, "board", text)
  text
}

test "a damaged entry costs only itself, and stays in storage" {
  set_time_limit(5m)
  tab = open_page()
  text = store_with_damage(tab, each(0, 2, 3))
  tab.reload()
  expect tab.texts(css("#number-3 .tag, #number-5 .tag, #number-7 .vacant, #number-9 .tag"))
    == ["Yours", "Yours", "Not tied yet", "Not tied yet", "Yours"]
  expect tab.texts(css("#tally")) == ["3 of 18 knots matched in 3 pulls"]
  pull(tab)
  tab.reload()
  expect tab.texts(css("#tally")) == ["4 of 18 knots matched in 4 pulls"]
  expect tab.stored(:local, "board.unread") == text
}

test "a damaged entry stays in storage when the board is cleared" {
  set_time_limit(3m)
  tab = open_page()
  text = store_with_damage(tab, 1)
  tab.click("Clear the board")
  tab.click("Take them off")
  tab.reload()
  expect tab.count(css(".tag")) == 0 and tab.stored(:local, "board.unread") == text
}

// Each of these has a hole where some part of an entry should be.
const holed_entries: List<Text> = [
  `?`,
  `{"determinant":?,"times":1,"beads":[]}`,
  `{"determinant":3,"times":?,"beads":[]}`,
  `{"determinant":5,"times":1,"beads":?}`,
  `{"determinant":7,"times":1,"beads":[?]}`,
  `{"determinant":9,"times":1,"beads":[{"x":0,"y":0,"z":0},{"x":?,"y":0,"z":0}]}`,
]

const odd_values: List<Text> = [
  `null`, `true`, `-1.5`, `1e999`, `99999999999999999999`, `"]},"`, `"\ud800"`, `[]`, `{}`,
  `{"times":1,"times":2}`, "[".repeat(300) + "]".repeat(300),
]

test "whatever is wrong with some entries, and wherever they are, the others all show" {
  set_time_limit(5m)
  var rng = random.new(1), good = three_knots()
  damaged = holed_entries.flat_map(entry => odd_values.map(it => entry.replace("?", it)))
  tab = open_page()
  for entry in damaged {
    // The count changes each time, so a board that was left as it was wouldn't pass.
    good.finds[0].times += 1
    var entries = good.finds.map(it => json.encode(it)) + [entry]
    for _ in 0..rng.below(3) { entries.push(damaged[rng.below(damaged.size)]) }
    rng.shuffle(edit entries)
    tab.store(:local, "board", board_text(entries))
    expect tab.texts(css(".tag, #tally")) == [
      "Yours ×{good.finds[0].times}",
      "Yours",
      "Yours",
      "3 of 18 knots matched in {good.finds[0].times + 2} pulls",
    ]
  }
}
