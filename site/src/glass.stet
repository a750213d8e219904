// The shape of the inside of the bottle, which lies on its side with its neck to the left.
import ./grid { Cell, center_of, columns, rows }

// The grid has a border of solid cells, so that every open cell has neighbors to look at.
const border = 2.0

pub const cork = border
pub const base = F64(columns) - border
pub const axis = F64(rows) / 2.0
pub const body_radius = axis - border
pub const neck_radius = 9.5
pub const shoulder = 42.0
const heel_radius = 9.0

// How far the glass is from the bottle's axis.
pub fn radius_at(x: F64) -> F64 {
  if x < shoulder {
    along = max(x - cork, 0.0) / (shoulder - cork)
    swell = 1.0 - (1.0 - along) * (1.0 - along)
    return neck_radius + (body_radius - neck_radius) * swell * swell * (3.0 - 2.0 * swell)
  }

  into_heel = (x - (base - heel_radius)).clamp(0.0, heel_radius)
  body_radius - heel_radius + (heel_radius * heel_radius - into_heel * into_heel).sqrt()
}

pub fn bottom_at(x: F64) -> F64 { axis - radius_at(x) }
pub fn top_at(x: F64) -> F64 { axis + radius_at(x) }

pub fn holds(cell: Cell) -> Bool {
  center = center_of(cell)
  cork < center.x < base and bottom_at(center.x) < center.y < top_at(center.x)
}

expect radius_at(-20.0) == neck_radius and radius_at(100.0) == body_radius

test "the glass leaves a border of two cells" (cell: Cell) {
  expect not holds(cell) or (2 <= cell % rows < rows - 2 and 2 <= cell / rows < columns - 2)
}
