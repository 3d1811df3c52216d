import ../helpers { close_up, settled_specimen }
import ../motion/specimens
import ../rules/cord { Cord }
import ../rules/crossings
import ../rules/knots { Knot }
import ../rules/samples

fn expect_clear_tags(cord: Cord, width: F64, height: F64) {
  (places, sightings) = (cord.places(), crossings.record(cord))
  lens = close_up(cord, width, height)
  radius = radius_for(lens)
  dyed = arcs.between_underpasses(sightings, places.size - 1)
  letters = letter_places(places, dyed, lens)
  tags = lay_out(places, sightings, letters, lens, radius)
  expect tags.map(it => it.crossing).sorted() == List.filled_by(sightings.size / 2, i => i + 1)
  for i, tag in tags {
    expect 0.0 < tag.place.x < width and 0.0 < tag.place.y < height

    // A picked tag is half as large again.
    for other in tags[..i].map(it => it.place) + letters {
      expect space.flat(tag.place - other).length() > 2.5 * radius
    }
  }
}

// The canvas is 366 by 390 in a window of 390 by 700.
test "on a phone, no tag covers a letter or another tag on any specimen that has come to rest" {
  set_time_limit(2m)
  expect_clear_tags(settled_specimen(each(Knot.all)), 366.0, 390.0)
}

test "no tag covers a letter or another tag on a tight knot of 20 crossings or more" {
  cord = each(
    samples.torus(5, 6),
    specimens.plaited([[3, 2, 2], [3, 1, 3], [4, 2]]),
    samples.with_curls(specimens.tie(:reef), 18),
  )
  (width, height) = each((366.0, 390.0), (812.0, 584.0))
  expect_clear_tags(cord, width, height)
}

test "every crossing of a scribble has a tag in view, and none covers a label" (seed: Int) {
  set_time_limit(2m)
  expect_clear_tags(samples.scribble(seed, 14), 366.0, 390.0)
}
