// Carries the water and the oil along with the current, and keeps the boundary between them sharp.
// It's a conservative phase field: across each side of a cell, a little blurring is balanced by a
// push of water toward where there's more of it.
import ./current { Current }
import ./grid { across, cell_count, up }
import ./liquid { units_per_cell }
import ./sea { Sea, boundary_thickness }

// More sharpening than this would wipe out the thin lip of a breaking wave.
const sharpening_at_rest = 0.015
const sharpening_with_speed = 0.15

// A droplet leaves a gap where it forms, and crowds the cell where it lands. This share of the
// difference between two cells is passed on at each step.
const evening_out = 0.1

// What was measured in each cell at the start of a step.
pub type Boundary {
  pub readonly wetness: List<F64> = List.filled(cell_count, 0.0),
  fullness: List<F64> = List.filled(cell_count, 0.0),
  push_right: List<F64> = List.filled(cell_count, 0.0),
  push_up: List<F64> = List.filled(cell_count, 0.0),
}

pub fn Boundary.new(sea: Sea) -> Boundary {
  var boundary = Boundary {}
  boundary.measure(sea)
  boundary
}

pub fn Boundary.measure(edit self, sea: Sea) {
  for cell in 0..cell_count {
    @wetness[cell] = sea.wetness(cell)
    @fullness[cell] = F64(sea.units_in(cell)) / F64(units_per_cell)
  }

  for cell in across..cell_count - across {
    mixedness = @wetness[cell] * (1.0 - @wetness[cell])
    (@push_right[cell], @push_up[cell]) = (0.0, 0.0)
    if mixedness == 0.0 { continue }
    right = @beside(sea, cell, across) - @beside(sea, cell, -across)
    above = @beside(sea, cell, up) - @beside(sea, cell, -up)
    scale = mixedness / ((right * right + above * above).sqrt() + 1e-3)
    (@push_right[cell], @push_up[cell]) = (right * scale, above * scale)
  }
}

// Sand and glass favor neither liquid, so they look the same as the cell beside them.
inline fn Boundary.beside(self, sea: Sea, cell: Int, stride: Int) -> F64 {
  if sea.is_open[cell + stride] { @wetness[cell + stride] } else { @wetness[cell] }
}

pub fn Boundary.carry(self, edit sea: Sea, current: Current) {
  claim sea.sealed() == old sea.sealed() and sea.is_open == old sea.is_open

  for cell in across..cell_count - across {
    if not sea.is_open[cell] { continue }
    (rightward, upward) = (current.through_left_side(cell), current.through_bottom(cell))
    sharpening = sharpening_at_rest + sharpening_with_speed * (rightward.abs() + upward.abs())
    from_left = @crossing(cell - across, cell, rightward, @push_right, sharpening)
    from_below = @crossing(cell - up, cell, upward, @push_up, sharpening)
    sea.pour(cell - across, cell, from_left.total, from_left.water)
    sea.pour(cell - up, cell, from_below.total, from_below.water)
  }
}

// How many units should cross from one cell to the next, and how many of those are water.
data Crossing { total: Int, water: Int }

inline fn Boundary.crossing(
  self,
  from: Int,
  to: Int,
  speed: F64,
  push: [F64],
  sharpening: F64,
) -> Crossing {
  rise = @wetness[to] - @wetness[from]
  total = speed + evening_out * (@fullness[from] - @fullness[to])
  carried = total * (@wetness[from] + rise * (1.0 - speed) / 2.0)
  sharpened = sharpening * ((push[from] + push[to]) / 2.0 - boundary_thickness * rise)
  Crossing { total: whole_units(total), water: whole_units(carried + sharpened) }
}

inline fn whole_units(cells: F64) -> Int {
  (cells * F64(units_per_cell)).round_half_even().to_int_clamped(-units_per_cell, units_per_cell)
}
