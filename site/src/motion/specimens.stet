// Ties each knot in the table, for the board to show.
//
// A knot is plaited from three rows of one cord, which runs right, turns back, and runs right
// again. Its twists go by turns between the upper two rows and the lower two.
import vectors { vec3 }
import ../rules/cord { Cord }
import ../rules/knots { Knot }
import ../rules/space { Vector }
import ./cable { Cable }

const column_width = 32.0
const row_height = 46.0
const lift = 11.0

pub fn tie(knot: Knot) -> Cord { plaited(knot.twists) }

pub fn plaited(parts: [List<Int>]) -> Cord {
  var path: List<Vector> = [vec3(-140, 0, 0)], left = 0.0
  for twists in parts {
    columns = columns_of(twists)
    path.extend(plait(columns).map(place => place + vec3(left, 0, 0)))
    left += (F64(columns.size) + 1.7) * column_width
  }

  path.push(vec3(left + 100.0, path[path.size - 1].y, 0))
  relaxed(cable.cord_along(path))
}

// Each column has one crossing, between `row` and the row below it.
data Column { row: Int, is_falling_over: Bool }

fn columns_of(twists: [Int]) -> List<Column> {
  var columns = List<Column>()
  for i, count in twists {
    columns.grow_by(count.abs(), Column {
      row: i % 2,
      is_falling_over: (i % 2 == 0) == (count > 0),
    })
  }

  columns
}

// Follows the cord from the top left, until it leaves on the right.
fn plait(columns: [Column]) -> List<Vector> {
  exit_row = 2 * columns[columns.size - 1].row
  var path: List<Vector> = [spot(0, 0)], at = 0, row = 0, heading = 1
  while at < columns.size or row != exit_row {
    from = row
    if columns.get(at) is some(column) {
      if row == column.row { row += 1 } else if row == column.row + 1 { row -= 1 }
      fall = F64((row - from) * heading)
      height = if column.is_falling_over { fall * lift } else { -fall * lift }
      path.push(spot(F64(at) + 0.5, F64(from + row) / 2.0) + vec3(0, 0, height))
    } else {
      row = if at < 0 or exit_row == 0 { 3 - row } else { 1 - row }
      heading = -heading
      path.extend([spot(F64(at) + 0.5, F64(from)), spot(F64(at) + 0.5, F64(row))])
    }

    path.push(spot(F64(at) + 0.5 + F64(heading) / 2.0, F64(row)))
    at += heading
  }

  path
}

fn spot(column: F64, row: F64) -> Vector { vec3(column * column_width, row * row_height, 0) }

// The rope's own stiffness rounds off the plait's corners.
fn relaxed(cord: Cord) -> Cord {
  var rope = Cable(cord)
  for _ in 0..40 {
    for edit velocity in rope.velocities { velocity *= 0.8 }
    rope.step(0.2, (edit _) => {})
  }

  rope.cord
}
