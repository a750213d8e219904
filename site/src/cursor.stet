// The place along the beach where the keyboard is working, which ← and → move. The shaping tool has
// its trowel there, and the building tool its outline.
import ./glass
import ./vector { Vector }

// In cells a second.
const speed = 40.0

pub data Cursor { x: F64 = (glass.shoulder + glass.base) / 2.0 }

// `push` is the way that the held arrows point.
pub fn Cursor.slide(edit self, push: Vector, seconds: F64) {
  @x = (@x + push.x * speed * seconds).clamp(glass.shoulder, glass.base - 2.0)
}

// A trowel acts as a finger at the top of the bottle or the bottom, for as long as it's pushed that
// way.
pub fn Cursor.finger(self, push: Vector) -> Vector? {
  if push.y == 0.0 { return none }
  Vector { x: @x, y: if push.y > 0.0 { glass.top_at(@x) } else { 0.0 } }
}

test "the cursor stops at the ends of the beach" {
  var cursor = Cursor {}
  cursor.slide(Vector { x: -1.0 }, 60.0)
  expect cursor.x == 42.0
  cursor.slide(Vector { x: 1.0 }, 60.0)
  expect cursor.x == 204.0
}
