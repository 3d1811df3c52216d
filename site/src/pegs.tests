// Which peg a cord goes to, on the page.
import json
import test_tabs { BoundingBox, BrowserTab, css }
import ./motion/specimens { plaited, tie }
import ./rules/collection { Collection }
import ./rules/cord { Cord }
import ./rules/samples
import ./helpers { hang, open_page, pull }

with test_tabs

fn pegs(tab: BrowserTab, number: Int) -> List<Text> { tab.texts(css("#number-{number} .peg")) }
fn tally(tab: BrowserTab) -> Text { tab.texts(css("#tally")).join("") }
fn reef_with_curls(count: Int) -> Cord { samples.with_curls(tie(:reef), count) }

test "a Granny leaves a Reef on its peg, and shares its own with its mirror image" {
  set_time_limit(3m)
  tab = open_page()
  hang(tab, [tie(:reef), tie(:granny), samples.mirrored(tie(:granny)), plaited([[9]])])
  tab.reload()
  expect pegs(tab, 9)
    == ["Stevedore 6₁ Not tied yet", "Granny 3₁#3₁ Yours ×2", "Reef 3₁#3₁* Yours", "Unnamed"]
  expect tally(tab) == "2 of 18 knots matched in 4 pulls"

  tab.click("Examine your unnamed cable with determinant 9")
  expect tab.texts(css("#matches h2, #matches .exhibit")) == [
    "An unnamed tangle",
    "Stevedore 6₁ Ruled out",
    "Granny 3₁#3₁ Ruled out",
    "Reef 3₁#3₁* Ruled out",
  ]
  expect tab.texts(css(".current h3")) == ["9"]

  tab.click("Examine your cable on the Granny peg")
  tab.click("Show the working")
  expect tab.texts(css("#polynomial")) == ["t⁻⁸ − 2t⁻⁷ + t⁻⁶ − 2t⁻⁵ + 2t⁻⁴ + t⁻²"]
}

test "a true knot with determinant 1 keeps off the peg of No knot" {
  set_time_limit(3m)
  tab = open_page()
  hang(tab, [samples.torus(3, 5)])
  expect pegs(tab, 1) == ["No knot 0₁ Not tied yet", "Unnamed"]
  pull(tab)
  expect tab.has_text(css("#matches"), "It seems not to be knotted")
  tab.click("Show the working")
  expect tab.texts(css("#polynomial")) == ["1"]
  expect pegs(tab, 1) == ["No knot 0₁ Yours", "Unnamed"]
  expect tally(tab) == "1 of 18 knots matched in 2 pulls"
}

// This is how an entry was saved before there was a second check.
fn old_entry(number: Int, times: Int, cord: Cord) -> Text {
  beads = json.encode(cord.beads)
  `{"determinant":"` + "{number}" + `","times":` + "{times}" + `,"beads":` + beads + `}`
}

test "a board from before the second check opens whole" {
  set_time_limit(3m)
  tab = open_page()
  entries = [
    old_entry(5, 2, tie(:figure_eight)),
    old_entry(9, 3, tie(:reef)),
    old_entry(13, 1, plaited([[6, 2]])),
    old_entry(27, 1, plaited([[3], [3], [3]])),
  ]
  tab.store(:local, "board", `{"finds":[` + entries.join(",") + `]}`)
  tab.reload()
  expect tally(tab) == "2 of 18 knots matched in 7 pulls"
  expect pegs(tab, 5) == ["Figure-eight 4₁ Yours ×2", "Double overhand 5₁ Not tied yet"]
  expect pegs(tab, 9)[1..] == ["Granny 3₁#3₁ Not tied yet", "Reef 3₁#3₁* Yours ×3"]
  expect pegs(tab, 13) == ["Six-three 6₃ Not tied yet", "Seven-three 7₃ Not tied yet", "Unnamed"]
  expect tab.texts(css("#unnamed .tag")) == ["Determinant 27"]

  hang(tab, [tie(:granny)])
  tab.reload()
  expect pegs(tab, 9)[1..] == ["Granny 3₁#3₁ Yours", "Reef 3₁#3₁* Yours ×3"]
  expect tally(tab) == "3 of 18 knots matched in 8 pulls"
}

test "a cord is checked at 60 crossings, and not at 61" {
  set_time_limit(5m)
  tab = open_page()
  hang(tab, [reef_with_curls(54)])
  expect pegs(tab, 9)[2..] == ["Reef 3₁#3₁* Yours"]
  hang(tab, [reef_with_curls(55)])
  expect pegs(tab, 9)[2..] == ["Reef 3₁#3₁* Yours", "Not checked"]
  expect tally(tab) == "1 of 18 knots matched in 2 pulls"
  tab.click("Examine your cable on the Reef peg")
  expect tab.texts(css("#crossing-count, #matches .exhibit:not(.dimmed)"))
    == ["Reef 3₁#3₁*", "60 crossings"]
}

fn fill_panel_nine(tab: BrowserTab) {
  hang(tab, [tie(:stevedore), tie(:granny), tie(:reef), plaited([[9]]), reef_with_curls(55)])
}

test "each peg's button has its own name" {
  set_time_limit(3m)
  tab = open_page()
  fill_panel_nine(tab)
  names =
    List.filled_by(5, i => tab.name_of(css("#number-9 .peg:nth-child({i + 1}) > :last-child")))
  expect names == [
    "Examine your cable on the Stevedore peg",
    "Examine your cable on the Granny peg",
    "Examine your cable on the Reef peg",
    "Examine your unnamed cable with determinant 9",
    "Examine your unchecked cable with determinant 9",
  ]
}

fn grown(box: BoundingBox) -> BoundingBox {
  BoundingBox { x: box.x - 2.0, y: box.y - 2.0, width: box.width + 4.0, height: box.height + 4.0 }
}

fn expect_clear_labels(tab: BrowserTab) {
  expect not tab.overflows_horizontally(css("html, #board :is(.name, .tag, .vacant)"))
  for id in List.filled_by(11, i => "number-{2 * i + 1}") + ["unnamed"] {
    panel = tab.bounding_box(css("#{id}"))
    for label in tab.bounding_boxes(css("#{id} :is(.name, .tag, .vacant)")).map(grown) {
      expect panel.x < label.x and label.x + label.width < panel.x + panel.width
      expect panel.y < label.y and label.y + label.height < panel.y + panel.height
    }
  }

  labels = tab.bounding_boxes(css("#board :is(h3, .name, .tag, .vacant)"))
  for i, label in labels { expect not labels[..i].any(it => grown(it).overlaps(label)) }
}

test "on a phone, no label touches another or its panel's edge, and a long polynomial wraps" {
  set_time_limit(5m)
  tab = open_page()
  tab.resize(390, 700)
  expect_clear_labels(tab)

  fill_panel_nine(tab)
  hang(tab, [plaited([[3, 2, 2], [3, 1, 3], [4, 2], [2, 1, 1, 2]])])
  hang(tab, [samples.torus(3, 5)])
  tab.click(css("#unnamed .exhibit"))
  tab.click("Show the working")
  expect_clear_labels(tab)
  expect tab.bounding_boxes(css(".peg .tag")).all(it => it.height < 30.0)
  expect tab.bounding_box(css("#polynomial")).height > 60.0
  expect not tab.overflows_horizontally(css(".logbook, #polynomial"))

  var board = json.decode<Collection>(tab.stored(:local, "board") else "")
  for edit find in board.finds { find.times = 1_000_000_000 }
  tab.store(:local, "board", json.encode(board))
  expect_clear_labels(tab)
}
