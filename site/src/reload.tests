// What a reload does to the cord in the pocket.
import json
import random
import test_tabs { BrowserTab, becomes_true, css, wait }
import ./activities { Activity, begin, let_go }
import ./motion/pocket
import ./motion/snapshot { Snapshot }
import ./helpers {
  crossing_list, follow_lesson, kept_snapshot, lesson_list, open_page, pull, shows_lesson,
  stock_board,
}

with test_tabs

fn has_fresh_coil(tab: BrowserTab) -> Bool { crossing_list(tab) == "" and shows_lesson(tab) }

test "a tangle outlasts reloads until it's pulled taut" {
  set_time_limit(3m)
  tab = open_page()
  follow_lesson(tab)
  wait(5s)
  for _ in 0..2 {
    tab.reload()
    expect crossing_list(tab) == lesson_list and not shows_lesson(tab)
    expect tab.texts(css("#determinant, #tally")) == ["?", "0 of 18 knots matched in 0 pulls"]
  }

  pull(tab)
  expect tab.texts(css("#determinant, #tally")) == ["3", "1 of 18 knots matched in 1 pull"]
  tab.reload()
  expect has_fresh_coil(tab) and tab.texts(css("#tally")) == ["1 of 18 knots matched in 1 pull"]
}

test "a reload in the middle of a pull puts the cord back, and hangs nothing" {
  set_time_limit(3m)
  tab = open_page()
  follow_lesson(tab)
  tab.click("Pull the ends apart")
  wait(1s)
  tab.reload()
  expect crossing_list(tab) == lesson_list and tab.is_visible("Shake the pocket")
  wait(10s)
  expect crossing_list(tab) == lesson_list
  expect tab.texts(css("#tally")) == ["0 of 18 knots matched in 0 pulls"]
}

test "a reload keeps the cord that was waiting, but not one that was thrown away" {
  set_time_limit(3m)
  tab = open_page()
  follow_lesson(tab)
  tab.click("Examine Reef")
  wait(500ms)
  tab.reload()
  expect crossing_list(tab) == lesson_list and tab.is_visible("Shake the pocket")
  tab.click("Fresh cord")
  tab.click("Throw it away")
  tab.reload()
  expect has_fresh_coil(tab)
}

test "each tab keeps its own cord" {
  set_time_limit(4m)
  (one, other) = (open_page(), open_page())
  follow_lesson(one)
  pull(other)
  for tab in [one, other] {
    tab.reload()
    expect tab.texts(css("#tally")) == ["1 of 18 knots matched in 1 pull"]
  }

  expect crossing_list(one) == lesson_list and has_fresh_coil(other)
}

test "a kept cord that's no good gives a fresh coil that works, and leaves the board alone" {
  set_time_limit(5m)
  tab = open_page()
  stock_board(tab)
  board = tab.stored(:local, "board")
  coil = pocket.fresh_coil().beads
  var touching = copy coil
  touching[2] = coil[0]
  damaged = [coil[..2], touching[..]].map(beads => json.encode(Snapshot { beads, is_fresh: false }))
  tab.store(:session, "pocket", each(damaged + ["nonsense"]))
  tab.reload()
  expect has_fresh_coil(tab) and tab.stored(:local, "board") == board
  tab.click("Shake the pocket")
  expect becomes_true(3s, () => crossing_list(tab) != "")
  pull(tab)
  expect tab.has_text(css("#tally"), "matched in 4 pulls")
}

test "a cord from an older page comes back, but not one that doesn't match its checksum" {
  set_time_limit(3m)
  tab = open_page()
  stock_board(tab)
  follow_lesson(tab)
  wait(5s)
  var kept = kept_snapshot(tab) else panic("no cord is kept")
  tab.store(:session, "pocket", `{"beads":` + json.encode(kept.beads) + `,"is_fresh":false}`)
  tab.reload()
  expect crossing_list(tab) == lesson_list

  kept.beads[80].x += 1
  tab.store(:session, "pocket", json.encode(kept))
  tab.reload()
  expect has_fresh_coil(tab) and tab.texts(css("#tally")) == ["1 of 18 knots matched in 3 pulls"]
}

test "the page works when nothing can be stored, and a cord that was given up still stays away" {
  set_time_limit(4m)
  tab = open_page()
  follow_lesson(tab)
  tab.set_storage_full(true)
  if each(true, false) { throw_away(tab) } else { pull(tab) }
  tab.reload()
  expect has_fresh_coil(tab)
  follow_lesson(tab)
  expect crossing_list(tab) == lesson_list and tab.stored(:session, "pocket") is none
  pull(tab)
  expect tab.texts(css("#determinant")) == ["3"]
}

// Gives the crossing list of each frame in the next second.
fn watch(tab: BrowserTab) -> List<Text> {
  var lists: List<Text> = [crossing_list(tab)]
  for _ in 0..20 {
    wait(50ms)
    lists.push(crossing_list(tab))
  }

  lists
}

type Detour = straight | examining | back_again | thrown_away

test "whatever a person was doing, a reload gives back their own cord, loose and unhung" {
  set_time_limit(10m)
  (activity, tab) = (each(Activity.all), open_page())
  var rng = random.new(Int(activity)), detours: List<Detour> = copy Detour.all
  rng.shuffle(edit detours)
  for detour in detours {
    follow_lesson(tab)
    begin(tab, activity)
    wait(50ms * rng.below(12))
    lately = watch(tab)
    if detour is :examining | :back_again {
      tab.press_in("Examine Reef", "enter")
      wait(100ms)
    }

    let_go(tab, activity)
    if detour == :back_again { tab.click("Back to my cord") }
    if detour == :thrown_away { throw_away(tab) }
    tab.reload()

    restored = crossing_list(tab)
    allowed: List<Text> = if detour == :thrown_away {
      [""]
    } else if activity == :being_pulled {
      [lesson_list]
    } else {
      lately
    }

    expect allowed.has(restored) and watch(tab).all(it => it == restored)
    expect shows_lesson(tab) == (detour == :thrown_away) and tab.is_visible("Shake the pocket")
    expect tab.texts(css("#determinant, #tally")) == ["?", "0 of 18 knots matched in 0 pulls"]
    throw_away(tab)
  }
}

fn throw_away(tab: BrowserTab) {
  is_tangled = crossing_list(tab) != ""
  tab.click("Fresh cord")
  if is_tangled { tab.click("Throw it away") }
}
