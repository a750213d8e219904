// A position or a velocity in the bottle. It's measured in cells, with y pointing up.
pub data Vector { x: F64 = 0.0, y: F64 = 0.0 }
pub Vector is vector

pub fn Vector.length(self) -> F64 { (@x * @x + @y * @y).sqrt() }

// Turns the vector counterclockwise.
pub fn Vector.turned(self, radians: F64) -> Vector {
  (sine, cosine) = (radians.sin(), radians.cos())
  Vector { x: @x * cosine - @y * sine, y: @x * sine + @y * cosine }
}

pub fn Vector.limited_to(self, length: F64) -> Vector {
  if @length() <= length { self } else { self * (length / @length()) }
}

expect Vector { x: 3.0, y: 4.0 }.limited_to(2.5) == Vector { x: 1.5, y: 2.0 }
expect Vector { x: 1.0 }.turned(0.1).y > 0.0
