// The keyboard's way to shape the sand. It slides along the beach, and heaps or digs where it is.
import ./glass
import ./vector { Vector }

// In cells a second.
const speed = 40.0

pub data Trowel { x: F64 = (glass.shoulder + glass.base) / 2.0 }

// `push` is the way that the held arrows point.
pub fn Trowel.slide(edit self, push: Vector, seconds: F64) {
  @x = (@x + push.x * speed * seconds).clamp(glass.shoulder, glass.base - 2.0)
}

// It acts as a finger at the top of the bottle or the bottom, for as long as it's pushed that way.
pub fn Trowel.finger(self, push: Vector) -> Vector? {
  if push.y == 0.0 { return none }
  Vector { x: @x, y: if push.y > 0.0 { glass.top_at(@x) } else { 0.0 } }
}

test "the trowel stops at the ends of the beach" {
  var trowel = Trowel {}
  trowel.slide(Vector { x: -1.0 }, 60.0)
  expect trowel.x == 42.0
  trowel.slide(Vector { x: 1.0 }, 60.0)
  expect trowel.x == 204.0
}
