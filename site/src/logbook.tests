import test_tabs { BrowserTab, becomes_true, css, wait }
import ./motion/specimens
import ./rules/knots { Knot }
import ./rules/samples
import ./helpers { follow_lesson, hang, open_page, pull, stock_board }

with test_tabs

// These tests read all of the verdict, so that a sentence which is added to it is noticed too.
fn expect_verdict(tab: BrowserTab, parts: [Str]) {
  expect tab.texts(css(".verdict")) == ["{parts.join(" ")} See it on the board"]
}

const only_a_guess =
  "It’s truly knotted, but the name is only a guess: a bigger knot could pass both checks."

// Reads the polynomial from the working, and goes back to the verdict.
fn polynomial(tab: BrowserTab) -> List<Text> {
  tab.click("Show the working")
  shown = tab.texts(css("#polynomial, #unchecked"))
  tab.click("What might it be?")
  shown
}

fn examine(tab: BrowserTab, knot: Knot) {
  tab.click(css("#board [aria-label='Examine {knot.title}']"))
}

test "a name is only a guess, even if the table has just one knot with that number" {
  set_time_limit(3m)
  tab = open_page()
  tab.click("Examine Overhand")
  expect_verdict(tab, ["Possible match", "Overhand 3₁", only_a_guess])
}

test "knots that share a number are all shown, and those that fail the second check are marked" {
  set_time_limit(3m)
  tab = open_page()
  examine(tab, :reef)
  expect_verdict(tab, [
    "Possible match",
    "Stevedore 6₁ Ruled out Granny 3₁#3₁ Ruled out Reef 3₁#3₁*",
    only_a_guess,
  ])
  expect tab.texts(css("#determinant")) == ["9"]
  expect polynomial(tab) == ["−t⁻³ + t⁻² − t⁻¹ + 3 − t + t² − t³"]

  tab.click("Examine Granny, ruled out")
  expect_verdict(tab, [
    "Possible match",
    "Stevedore 6₁ Ruled out Granny 3₁#3₁ Reef 3₁#3₁* Ruled out",
    only_a_guess,
  ])
  expect polynomial(tab) == ["t² + 2t⁴ − 2t⁵ + t⁶ − 2t⁷ + t⁸"]
}

test "each specimen leaves just its own name, and examining it hangs nothing" {
  set_time_limit(5m)
  tab = open_page()
  for knot in Knot.all {
    examine(tab, knot)
    expect tab.texts(css("#matches h2, #matches .exhibit:not(.dimmed)"))
      == ["Possible match", "{knot.title} {knot.symbol}"]
  }

  expect tab.stored(:local, "board") is none
}

fn tease(tab: BrowserTab) {
  for button in ["Wiggle it", "Yank it"] {
    tab.click(button)
    wait(1s)
  }

  for _ in 0..5 { tab.press_in(css("#cable"), "up") }
  wait(1s)
}

test "an overhand and its mirror image keep their own polynomials, however they're teased" {
  set_time_limit(5m)
  tab = open_page()
  follow_lesson(tab)
  pull(tab)
  expect tab.texts(css("#determinant, #matches h2, #matches .exhibit"))
    == ["3", "Possible match", "Overhand 3₁"]
  expect tab.texts(css("#tally")) == ["1 of 18 knots matched in 1 pull"]
  expect polynomial(tab) == ["−t⁻⁴ + t⁻³ + t⁻¹"]
  tease(tab)
  expect polynomial(tab) == ["−t⁻⁴ + t⁻³ + t⁻¹"]

  examine(tab, :overhand)
  expect tab.texts(css("#matches h2, #matches .exhibit")) == ["Possible match", "Overhand 3₁"]
  tab.click("Show the working")
  expect tab.texts(css(".hands li, #polynomial")) == ["1 +", "2 +", "3 +", "t + t³ − t⁴"]
  tease(tab)
  expect polynomial(tab) == ["t + t³ − t⁴"]

  examine(tab, :reef)
  tab.click("Back to my cord")
  expect polynomial(tab) == ["−t⁻⁴ + t⁻³ + t⁻¹"]
}

test "a cord with all its names ruled out is truly knotted, even at determinant 1" {
  set_time_limit(3m)
  tab = open_page()
  hang(tab, [samples.torus(3, 5)])
  tab.click("Examine your unnamed cable with determinant 1")
  expect_verdict(tab, [
    "An unnamed tangle",
    "No knot 0₁ Ruled out",
    "It’s truly knotted, but the second check rules out every name with determinant 1, so it gets no name here.",
  ])
  expect polynomial(tab) == ["t⁴ + t⁶ − t¹⁰"]
}

test "a cord of 61 crossings keeps all its names, even once some curls have fallen out" {
  set_time_limit(10m)
  tab = open_page()
  hang(tab, [samples.with_curls(specimens.tie(:reef), 55)])
  tab.click("Examine your unchecked cable with determinant 9")
  expect tab.texts(css("#crossing-count")) == ["61 crossings"]
  tab.click("Yank it")
  expect becomes_true(5s, () => tab.count(css(".passes li")) <= 120)
  expect_verdict(tab, [
    "Possible matches",
    "Stevedore 6₁ Granny 3₁#3₁ Reef 3₁#3₁*",
    "It’s truly knotted, but a name is only a guess: different knots can share a number.",
    "The cord is too tangled for the second check, so no name is ruled out.",
  ])
  expect polynomial(tab) == [
    "The cord is too tangled for the second check, the Jones polynomial. It had more than 60 crossings as it came taut.",
  ]
}

test "an unchecked cord with determinant 1 isn't called knotted" {
  set_time_limit(5m)
  tab = open_page()
  hang(tab, [samples.with_curls(specimens.tie(:unknot), 61)])
  tab.click("Examine your unchecked cable with determinant 1")
  expect_verdict(tab, [
    "Possible match",
    "No knot 0₁",
    "It seems not to be knotted, though some intricate knots have determinant 1 too.",
    "The cord is too tangled for the second check, so no name is ruled out.",
  ])
}

test "a determinant of 1 isn't taken to show that there's no knot" {
  set_time_limit(3m)
  tab = open_page()
  tab.click("Examine No knot")
  expect_verdict(tab, [
    "Possible match",
    "No knot 0₁",
    "It seems not to be knotted, though a bigger knot could pass both checks.",
  ])
}

test "a tangle with no match is told why it has no name" {
  set_time_limit(3m)
  tab = open_page()
  stock_board(tab)
  tab.click("Examine your cable with determinant 27")
  expect_verdict(tab, [
    "An unnamed tangle",
    "It’s truly knotted, but no knot of seven crossings or fewer has determinant 27, so it gets no name here.",
  ])
  expect tab.texts(css(".hint b")) == ["From the board: your cable."]
}

test "the words around the verdict promise no more than it does" {
  set_time_limit(3m)
  tab = open_page()
  tab.click("Examine Overhand")
  expect tab.texts(css(".masthead p, [role=tab], #board header p")) == [
    "Shake an earphone cable, pull its ends apart, and see what it seems to have tied.",
    "What might it be?",
    "Show the working",
    "Every knot of up to seven crossings, in rope, under its determinant. Your cable hangs under its possible match. Choose any to examine it.",
  ]
}

test "on a phone, the verdict's link brings the whole of the cord's panel into view" {
  set_time_limit(3m)
  tab = open_page()
  tab.resize(390, 700)
  follow_lesson(tab)
  pull(tab)
  expect tab.bounding_box(css("#number-3")).y > 700.0
  tab.click("See it on the board")
  wait(1s)
  panel = tab.bounding_box(css("#number-3"))
  expect 0.0 <= panel.y and panel.y + panel.height <= 700.0
  expect tab.texts(css(".current h3")) == ["3"]
}
