// The page with a board that has been damaged in storage.
import big { Integer }
import random
import test_tabs { BrowserTab, css }
import ./motion/specimens
import ./rules/collection { Find }
import ./rules/knots { Knot }
import ./helpers { follow_lesson, open_page, pull }

with test_tabs

test "a result still hangs if what was saved is damaged" {
  set_time_limit(3m)
  tab = open_page()
  tab.store(:local, "board", `{"finds": 7`)
  pull(tab)
  expect tab.texts(css("#number-1 .tag")) == ["Yours"]
  expect tab.stored(:local, "board.unread") == `{"finds": 7`
}

test "a cord that was saved under the wrong number isn't shown, and its peg can still be filled" {
  set_time_limit(3m)
  tab = open_page()
  beads = specimens.plaited([[3], [3], [3]]).beads
  forged = Collection { finds: [Find { determinant: Integer.from_int(3), times: 1, beads }] }
  tab.store(:local, "board", json.encode(forged))
  expect tab.texts(css("#number-3 .exhibit, .tag")) == ["Overhand 3₁"]
  tab.reload()
  expect tab.texts(css("#number-3 .exhibit, .tag")) == ["Overhand 3₁"]
  expect tab.texts(css("#tally")) == ["0 of 18 knots matched in 0 pulls"]

  follow_lesson(tab)
  pull(tab)
  tab.click("Examine your cable on the Overhand peg")
  expect tab.texts(css("#determinant")) == ["3"]
}

fn store_under_one(tab: BrowserTab, knot: Knot, times: Int) {
  find = Find { determinant: Integer.from_int(1), times, beads: specimens.tie(knot).beads }
  tab.store(:local, "board", json.encode(Collection { finds: [find] }))
}

test "a cord that was left out of the tally stays out of it when its peg is filled" {
  set_time_limit(3m)
  tab = open_page()
  store_under_one(tab, :overhand, 40)
  pull(tab)
  expect tab.texts(css(".tag, #tally")) == ["Yours", "1 of 18 knots matched in 1 pull"]
}

test "a board whose saved count is zero can still be cleared" {
  set_time_limit(3m)
  tab = open_page()
  store_under_one(tab, :unknot, 0)
  expect tab.is_enabled("Clear the board")
}

test "a huge saved count doesn't stop the page" {
  set_time_limit(3m)
  tab = open_page()
  store_under_one(tab, :unknot, Int.max_value())
  pull(tab)
  expect tab.texts(css("#determinant")) == ["1"]
}

fn board_text(entries: [Text]) -> Text { `{"finds":[` + entries.join(",") + `]}` }

fn three_knots() -> Collection {
  var hung = Collection {}
  for knot in [Knot.overhand, :figure_eight, :reef] { hung.hang(specimens.tie(knot)) }
  hung
}

// Returns the text that it saved.
fn store_with_damage(tab: BrowserTab, position: Int) -> Text {
  var entries = three_knots().finds.map(it => json.encode(it))
  entries.insert(position, `{"determinant":7,"times":1,"beads":"oops"}`)
  text = board_text(entries)
  tab.store(:local, "board", text)
  text
}

test "a damaged entry costs only itself, and stays in storage" {
  set_time_limit(5m)
  tab = open_page()
  text = store_with_damage(tab, each(0, 2, 3))
  tab.reload()
  expect tab.texts(css("#number-3 .tag, #number-5 .tag, #number-7 .vacant, #number-9 .tag"))
    == ["Yours", "Yours", "Not tied yet", "Not tied yet", "Yours"]
  expect tab.texts(css("#tally")) == ["3 of 18 knots matched in 3 pulls"]
  pull(tab)
  tab.reload()
  expect tab.texts(css("#tally")) == ["4 of 18 knots matched in 4 pulls"]
  expect tab.stored(:local, "board.unread") == text
}

test "a damaged entry stays in storage when the board is cleared" {
  set_time_limit(3m)
  tab = open_page()
  text = store_with_damage(tab, 1)
  tab.click("Clear the board")
  tab.click("Take them off")
  tab.reload()
  expect tab.count(css(".tag")) == 0 and tab.stored(:local, "board.unread") == text
}

// Each of these has a hole where some part of an entry should be.
const holed_entries: List<Text> = [
  `?`,
  `{"determinant":?,"times":1,"beads":[]}`,
  `{"determinant":3,"times":?,"beads":[]}`,
  `{"determinant":5,"times":1,"beads":?}`,
  `{"determinant":7,"times":1,"beads":[?]}`,
  `{"determinant":9,"times":1,"beads":[{"x":0,"y":0,"z":0},{"x":?,"y":0,"z":0}]}`,
]

const odd_values: List<Text> = [
  `null`, `true`, `-1.5`, `1e999`, `99999999999999999999`, `"]},"`, `"\ud800"`, `[]`, `{}`,
  `{"times":1,"times":2}`, "[".repeat(300) + "]".repeat(300),
]

test "whatever is wrong with some entries, and wherever they are, the others all show" {
  set_time_limit(5m)
  var rng = random.new(1), good = three_knots()
  damaged = holed_entries.flat_map(entry => odd_values.map(it => entry.replace("?", it)))
  tab = open_page()
  for entry in damaged {
    // The count changes each time, so a board that was left as it was wouldn't pass.
    good.finds[0].times += 1
    var entries = good.finds.map(it => json.encode(it)) + [entry]
    for _ in 0..rng.below(3) { entries.push(damaged[rng.below(damaged.size)]) }
    rng.shuffle(edit entries)
    tab.store(:local, "board", board_text(entries))
    expect tab.texts(css(".tag, #tally")) == [
      "Yours ×{good.finds[0].times}",
      "Yours",
      "Yours",
      "3 of 18 knots matched in {good.finds[0].times + 2} pulls",
    ]
  }
}
