import test_tabs { BrowserTab, css, wait }
import ./helpers { follow_lesson, open_page, pull, stock_board }

with test_tabs

// These tests read all of the verdict, so that a sentence which is added to it is noticed too.
fn expect_verdict(tab: BrowserTab, parts: [Str]) {
  expect tab.texts(css(".verdict")) == ["{parts.join(" ")} See it on the board"]
}

test "a name is only a guess, even if the table has just one knot with that number" {
  set_time_limit(3m)
  tab = open_page()
  tab.click("Examine Overhand")
  expect_verdict(tab, [
    "Possible match",
    "Overhand 3₁",
    "It’s truly knotted, but a name is only a guess: different knots can share a number.",
  ])
}

test "knots that share a number are all offered, and none is favored" {
  set_time_limit(3m)
  tab = open_page()
  tab.click("Examine Granny")
  expect_verdict(tab, [
    "Possible matches",
    "Stevedore 6₁ Granny 3₁#3₁ Reef 3₁#3₁*",
    "It’s truly knotted, but a name is only a guess: different knots can share a number.",
  ])
}

test "a determinant of 1 isn't taken to show that there's no knot" {
  set_time_limit(3m)
  tab = open_page()
  tab.click("Examine No knot")
  expect_verdict(tab, [
    "Possible match",
    "No knot 0₁",
    "It seems not to be knotted, though some intricate knots have determinant 1 too.",
  ])
}

test "a tangle with no match is told why it has no name" {
  set_time_limit(3m)
  tab = open_page()
  stock_board(tab)
  tab.click("Examine your cable with determinant 27")
  expect_verdict(tab, [
    "An unnamed tangle",
    "It’s truly knotted, but no knot of seven crossings or fewer has determinant 27, so it gets no name here.",
  ])
  expect tab.texts(css(".hint b")) == ["From the board: your cable."]
}

test "the words around the verdict promise no more than it does" {
  set_time_limit(3m)
  tab = open_page()
  tab.click("Examine Overhand")
  expect tab.texts(css(".masthead p, [role=tab], #board header p")) == [
    "Shake an earphone cable, pull its ends apart, and see what it seems to have tied.",
    "What might it be?",
    "Show the working",
    "Every knot of up to seven crossings, in rope, under its determinant. Your cable hangs beside its possible matches. Choose any to examine it.",
  ]
}

test "the working gives each crossing's hand, and says why both ends are arc A" {
  set_time_limit(3m)
  tab = open_page()
  tab.click("Examine Reef")
  tab.click("Show the working")
  expect tab.texts(css(".hands li")) == ["1 +", "2 +", "3 +", "4 −", "5 −", "6 −"]
  expect tab.has_text(css("#ends"), "Both ends of the cord are arc A.")
  tab.hover(css(".hands li:last-child"))
  expect tab.texts(css(".picked b")) == ["6", "6"]
}

test "a crossing that was picked in a specimen's matrix isn't picked on the person's own cord" {
  set_time_limit(3m)
  tab = open_page()
  follow_lesson(tab)
  tab.click("Examine Reef")
  tab.click("Show the working")
  tab.hover(css("#working tbody tr:first-child"))
  expect tab.count(css(".picked")) == 2
  tab.press_in("Back to my cord", "enter")
  expect tab.count(css(".picked")) == 0
}

test "nothing stays picked, however the matrix goes from under the pointer" {
  set_time_limit(5m)
  tab = open_page()
  follow_lesson(tab)
  pull(tab)
  tab.click("Show the working")
  tab.hover(css("#working tbody tr:first-child"))
  expect tab.count(css(".picked")) == 2
  if each(true, false) {
    tab.press_in("Show the working", "left")
  } else {
    tab.press_in("Fresh cord", "enter")
    wait(3s)  // The camera has to get back to the pocket.
    follow_lesson(tab)
  }

  expect tab.count(css("#working, .picked")) == 0 and tab.count(css(".passes li")) > 0
}
