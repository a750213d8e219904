import ./glass
import ./grid { center_of }

const empty_bottle = List.filled_by(cell_count, cell => glass.holds(cell))
const half_full = List.filled_by(cell_count, cell => if cell % rows < 34 { 1.0 } else { 0.0 })

fn current_after(steps: Int, gravity: Vector) -> Current {
  var current = Current(empty_bottle)
  for _ in 0..steps { current.advance(half_full, gravity) }
  current
}

test "level water stays still" {
  expect current_after(5, Vector { y: -0.005 }).fastest() == 0.0
}

test "in a tipped bottle the water slides downhill, and the oil slides back over it" {
  current = current_after(30, Vector { x: 0.001, y: -0.005 })

  // Two equal layers each gain half of gravity's pull along the bottle, or 0.015 in 30 steps.
  expect current.velocity_at(Vector { x: 120.0, y: 20.0 }).x.is_near(0.015, 0.003)
  expect current.velocity_at(Vector { x: 120.0, y: 48.0 }).x.is_near(-0.015, 0.003)
}

test "nothing flows into the glass" {
  current = current_after(10, Vector { x: 0.004, y: -0.005 })
  for cell in first_corner..last_corner {
    if empty_bottle[cell] { continue }
    expect current.velocity_at(center_of(cell)) == Vector {}
  }
}

test "however hard it's pulled, the current keeps to its top speed" {
  expect current_after(10, Vector { x: 5.0 }).fastest().is_near(top_speed, 1e-9)
}
