// Colors and letters a knot's arcs, to match the columns of its matrix.
import ../rules/crossings { Sighting }

// `from` and `to` count links along the cord.
pub data Arc { number: Int, from: F64, to: F64 }

// The two tails are one arc, as they would be if the ends were joined.
pub fn between_underpasses(sightings: [Sighting], links: Int) -> List<Arc> {
  cuts = [0.0] + sightings.filter(it => not it.pass.is_over).map(it => it.along) + [F64(links)]
  count = max(cuts.size - 2, 1)
  List.filled_by(cuts.size - 1, i => Arc { number: i % count, from: cuts[i], to: cuts[i + 1] })
}

pub fn letter(number: Int) -> Text {
  "{Char(u8(Int('A') + number % 26))}" + "′".repeat(number / 26)
}

pub fn hue(number: Int) -> Int { (200 + 137 * number) % 360 }

expect [letter(0), letter(25), letter(27)] == ["A", "Z", "B′"]
