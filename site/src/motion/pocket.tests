import ../rules/crossings

test "a fresh coil has no crossings, and lies still in a pocket that's left alone" {
  var cord = Cable(fresh_coil()), pocket = Pocket(1)
  for _ in 0..480 { pocket.step(edit cord, vec3(0, 0, 0)) }
  expect crossings.record(cord.cord).is_empty()
  for i, bead in fresh_coil().beads { expect (cord.place(i) - bead.place()).length() < 1.0 }
}

test "a shaken cable tangles, keeps its length and stays in the pocket" {
  var cord = Cable(fresh_coil()), pocket = Pocket(each(1, 2, 3))
  for step in 0..1500 { pocket.step(edit cord, shaken_to(F64(step) * step_seconds)) }
  for _ in 0..480 { pocket.step(edit cord, vec3(0, 0, 0)) }
  expect crossings.record(cord.cord).size >= 6
  for i in 0..cord.last() {
    expect ((cord.place(i + 1) - cord.place(i)).length() - cable.link_length).abs() < 0.5
    expect cord.place(i).x.abs() < 245.0 and -225.0 < cord.place(i).y < 245.0
  }
}
