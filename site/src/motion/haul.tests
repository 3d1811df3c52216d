import ../rules/crossings
import ../rules/diagram
import ./pocket { Pocket }

fn shaken(seed: Int, seconds: Int) -> Cable {
  var cord = Cable(pocket.fresh_coil()), cloth = Pocket(seed)
  for step in 0..480 * seconds {
    cloth.step(edit cord, pocket.shaken_to(F64(step) * step_seconds))
  }

  for _ in 0..240 { cloth.step(edit cord, vec3(0, 0, 0)) }
  cord
}

fn determinant_of(cord: Cable) -> Text {
  "{diagram.determinant(crossings.record(cord.cord).map(it => it.pass))}"
}

fn draw_apart(edit cord: Cable) -> Haul {
  var haul = Haul(cord)
  while not haul.is_taut() and haul.seconds < 8.0 { haul.step(edit cord) }
  haul
}

test "a shaken cable comes taut with its ends clear, and is knotted some of the time" {
  set_time_limit(120s)
  var found = List<Text>()
  for seed in 0..8 {
    var cord = shaken(seed, 6)
    expect draw_apart(edit cord).is_taut()
    expect cord.cord.is_held
    found.push(determinant_of(cord))
  }

  expect 2 <= found.count(it => it == "1") <= 6
}

test "a coil that was never shaken pulls straight" {
  var cord = Cable(pocket.fresh_coil())
  expect draw_apart(edit cord).is_taut()
  expect crossings.record(cord.cord).is_empty()
}

fn first_knotted() -> (Cable, Haul) {
  for seed in 0..20 {
    var cord = shaken(seed, 6)
    haul = draw_apart(edit cord)
    if determinant_of(cord) != "1" { return (cord, haul) }
  }

  panic("twenty shakes tied no knot")
}

test "a knot survives a pull of any strength" {
  set_time_limit(120s)
  var (cord, haul) = first_knotted()
  before = determinant_of(cord)
  for strength in [10.0, 1000.0, 1e9] {
    for _ in 0..600 { haul.step(edit cord, strength: strength) }
    expect determinant_of(cord) == before
  }
}
