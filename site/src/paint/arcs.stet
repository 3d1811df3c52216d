// Colors and letters a knot's arcs, to match the columns of its matrix.
import ../rules/crossings { Sighting }

// Places are counted in links along the cord.
pub data Arc { number: Int, from: F64, to: F64, label_at: F64 }

// The two tails are one arc, as they would be if the ends were joined.
pub fn between_underpasses(sightings: [Sighting], links: Int) -> List<Arc> {
  cuts = [0.0] + sightings.filter(it => not it.pass.is_over).map(it => it.along) + [F64(links)]
  count = max(cuts.size - 2, 1)
  List.filled_by(cuts.size - 1, i => {
    (from, to) = (cuts[i], cuts[i + 1])
    Arc { number: i % count, from, to, label_at: clearest(sightings, from, to) }
  })
}

// A letter goes in the arc's longest stretch between crossings. A tail's stays close to the knot,
// where it's in view.
fn clearest(sightings: [Sighting], from: F64, to: F64) -> F64 {
  stops = sightings.map(it => it.along).filter(it => from <= it <= to)
  if stops.is_empty() { return (from + to) / 2.0 }
  if stops[0] > from { return stops[0] - 1.8 }
  if stops[stops.size - 1] < to { return stops[stops.size - 1] + 1.8 }

  gaps = List.filled_by(stops.size - 1, i => (stops[i], stops[i + 1]))
  (start, end) = gaps.max_by(((a, b)) => b - a) else (from, to)
  (start + end) / 2.0
}

pub fn letter(number: Int) -> Text {
  "{Char(u8(Int('A') + number % 26))}" + "′".repeat(number / 26)
}

pub fn hue(number: Int) -> Int { (200 + 137 * number) % 360 }

expect [letter(0), letter(25), letter(27)] == ["A", "Z", "B′"]
