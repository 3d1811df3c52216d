import random
import vectors { vec3 }
import ../rules/space { Vector }
import ./threader { Threader }

// Weaves a fresh coil's earbud toward each stop in turn, for so many steps each.
fn woven(stops: [Vector], steps: Int) -> (Cable, Track) {
  var rope = Cable(pocket.fresh_coil())
  var track = Track(Pose(rope, Pocket(0), false)), hand = Threader { end: rope.last() }
  for stop in stops {
    hand.lead_to(stop)
    for step in 0..steps {
      if step % 8 == 0 { hand.choose_side(rope, :weave) }
      hand.step(edit rope, Pocket(0))
      track.add(Pose(rope, Pocket(0), false))
    }
  }

  (rope, track)
}

test "a dense tangle goes back to its coil at an even pace, and its track is kept thin" {
  set_time_limit(3m)
  var rng = random.new(each(0..3))
  stops = List.filled_by(40, _ => vec3(rng.normal(), rng.normal(), 0) * 35.0)
  var (rope, track) = woven(stops, 120)
  expect track.size() < 40 * 120 / 8

  while track.size() > 1 {
    before = copy rope.cord
    gone = track.rewind(edit rope, 3.0)
    expect distance(before, rope.cord) < 3.1 and (gone == 3.0 or track.size() == 1)
  }

  expect rope.cord == pocket.fresh_coil()
}

test "an end that's held still adds next to nothing to its track" {
  set_time_limit(2m)
  (_, brief) = woven([vec3(0.0, 0, 0)], 300)
  (_, long) = woven([vec3(0.0, 0, 0)], 3000)
  expect long.size() <= brief.size() + steps_per_thinning
}
