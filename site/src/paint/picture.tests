test "the strip holds all of any cable, whichever way its plug and earbud point" (
  first: (i16, i8),
  between: List<(i16, i8)>,
  last: (i16, i8),
  wider_by: u8,
) {
  places = ([first] + between + [last]).map(((x, y)) => vec3(F64(x) / 16.0, F64(y) * 4.0, 0))
  (strip, end_scale) = fit_strip(places, 280.0 + 4.0 * F64(wider_by))
  for bead, place in places {
    is_end = bead == 0 or bead == places.size - 1
    reach = strip.zoom() * if is_end { props.end_reach * end_scale } else { strand.earphone.width }
    spot = strip.to_screen(place)
    expect reach <= spot.x <= strip.width - reach and reach <= spot.y <= strip.height - reach
  }

  // Nor is the cable shrunk to nothing, since it spans the strip one way or the other.
  spanned = camera.around(places.map(place => strip.to_screen(place)), 151.0 * strip.zoom())
  expect end_scale >= 1.0 and (spanned.width >= strip.width or spanned.height >= strip.height)
}
