import math { pi }
import ./glass

const empty_bottle = List.filled_by(cell_count, cell => glass.holds(cell))

// Positive for a loop that runs clockwise.
fn area(points: [Vector]) -> F64 {
  var twice = 0.0
  for i, point in points {
    next = points[(i + 1) % points.size]
    twice += next.x * point.y - point.x * next.y
  }

  twice / 2.0
}

test "a ring of water has an outer loop and an inner one, each of the right size" {
  ring = List.filled_by(cell_count, cell => {
    distance = (center_of(cell) - Vector { x: 100.3, y: 33.8 }).length()
    1.0 / (1.0 + (((distance - 15.0).abs() - 5.0) * 2.0).exp())
  })

  [outer, inner] = trace(ring, empty_bottle) else panic("a ring has two edges")
  expect area(outer).is_near(pi * 400.0, 3.0) and area(inner).is_near(-pi * 100.0, 3.0)
}

test "a bottle with no water has no loops, and a full one has one" {
  expect trace(List.filled(cell_count, 0.0), empty_bottle).is_empty()
  expect trace(List.filled(cell_count, 1.0), empty_bottle).size == 1
}

test "wet cells that touch only at their corners each get a loop" {
  specks = List.filled_by(cell_count, cell => {
    if cell == 100 * rows + 30 or cell == 101 * rows + 31 { 1.0 } else { 0.0 }
  })

  expect trace(specks, empty_bottle).map(points => points.size) == [4, 4]
}
