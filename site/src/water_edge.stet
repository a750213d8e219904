// Traces the edge of the water as closed loops, to be filled. A loop inside another is a pocket of
// oil, and runs the other way round.
import ./grid { across, cell_count, center_of, columns, rows, up }
import ./vector { Vector }

// Up, right, down and left.
const steps = [up, across, -up, -across]

pub fn trace(wetness: [F64], is_open: [Bool]) -> List<List<Vector>> {
  field = extended(wetness, is_open)
  var is_traced = List.filled(cell_count, false)
  var loops = List<List<Vector>>()
  for cell in 0..cell_count - 1 {
    if is_traced[cell] or field[cell] < 0.5 or field[cell + up] >= 0.5 { continue }
    loops.push(walk_around(field, cell, edit is_traced))
  }

  loops
}

// Carries each column's liquid on into its sand and glass, so that the water meets them with no
// gap. The grid's outermost cells stay dry, which closes every loop.
fn extended(wetness: [F64], is_open: [Bool]) -> List<F64> {
  var field = List.filled(cell_count, 0.0)
  for column in 1..columns - 1 {
    start = column.clamp(2, columns - 3) * rows
    floor = is_open[start..start + rows].find(true) else continue
    ceiling = is_open[start..start + rows].find_last_where(open => open) else continue
    for row in 1..rows - 1 {
      field[column * rows + row] = wetness[start + row.clamp(floor, ceiling)]
    }
  }

  field
}

// Goes from wet cell to wet cell with one hand on the oil, until it's back at the top of `start`.
fn walk_around(field: [F64], start: Int, edit is_traced: List<Bool>) -> List<Vector> {
  var points = List<Vector>(), cell = start, outward = 0
  loop {
    if outward == 0 { is_traced[cell] = true }
    points.push(crossing(field, cell, cell + steps[outward]))
    ahead = cell + steps[(outward + 1) % 4]
    if field[ahead] < 0.5 {
      outward = (outward + 1) % 4
    } else if field[ahead + steps[outward]] >= 0.5 {
      (cell, outward) = (ahead + steps[outward], (outward + 3) % 4)
    } else {
      cell = ahead
    }

    if cell == start and outward == 0 { return points }
  }
}

// Wetness rises along an S-curve. Straightening that first keeps a gentle slope from rippling.
fn crossing(field: [F64], wet: Int, dry: Int) -> Vector {
  (inside, outside) = (straightened(field[wet]), straightened(field[dry]))
  center_of(wet) + (center_of(dry) - center_of(wet)) * (inside / max(inside - outside, 1e-9))
}

fn straightened(wetness: F64) -> F64 { ((wetness + 0.01) / (1.01 - wetness)).ln() }
