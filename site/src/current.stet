// How the two liquids flow. They weigh nearly the same, so one current carries both, and their
// difference in weight only shows up as a twist wherever the boundary between them isn't level.
//
// The current is kept at each cell's lower left corner, as a spin (the vorticity) and the stream
// function that follows from it. The flow through a cell's side is the difference between the
// stream at its two ends, so what flows into a cell always flows out again. Speeds are in cells
// a step.
import ./grid { Cell, across, cell_at, cell_count, column_at, columns, row_at, rows, up }
import ./vector { Vector }

const viscosity = 0.001
const drag = 0.0005

// Anything faster would jump over cells, so a current that reaches this is held back.
pub const top_speed = 0.6

const sweeps = 8
const overshoot = 1.93

// Perfectly smooth layers would slide past each other forever. This unevenness along the bottle
// stands for the small flaws from which real curls grow.
const ripples = List.filled_by(columns, column => {
  x = F64(column)
  0.3 * (x * 0.27).sin() + 0.22 * (x * 0.37 + 1.0).sin() + 0.12 * (x * 0.19 + 2.0).sin()
})

// These are the corners that are far enough from the grid's edge to have two neighbors each way.
const first_corner = 2 * across
const last_corner = cell_count - 2 * across

pub type Current {
  spin: List<F64> = List.filled(cell_count, 0.0),
  stream: List<F64> = List.filled(cell_count, 0.0),
  spare: List<F64> = List.filled(cell_count, 0.0),

  // The corners that touch no sand or glass. The stream is zero at all the others.
  free_corners: List<Cell> = [],
}

pub fn Current.new(is_open: [Bool]) -> Current {
  var current = Current {}
  current.fit_to(is_open)
  current
}

pub fn Current.fit_to(edit self, is_open: [Bool]) {
  @free_corners.clear()

  // Taking the corners in a checkerboard's order lets a processor relax several at once.
  for color in 0..2 {
    for corner in first_corner..last_corner {
      if (corner / rows + corner % rows) % 2 != color { continue }
      if is_open[corner]
          and is_open[corner - up]
          and is_open[corner - across]
          and is_open[corner - across - up] {
        @free_corners.push(corner)
      } else {
        @spin[corner] = 0.0
        @stream[corner] = 0.0
      }
    }
  }
}

pub fn Current.through_left_side(self, cell: Int) -> F64 { @stream[cell + up] - @stream[cell] }
pub fn Current.through_bottom(self, cell: Int) -> F64 { @stream[cell] - @stream[cell + across] }

pub fn Current.spin_at(self, cell: Cell) -> F64 { @spin[cell] }

pub fn Current.velocity_at(self, point: Vector) -> Vector {
  column = column_at(point.x).clamp(0, columns - 2)
  row = row_at(point.y).clamp(0, rows - 2)
  cell = cell_at(column, row)
  (right, high) = (point.x - F64(column), point.y - F64(row))
  Vector {
    x: @through_left_side(cell) * (1.0 - right) + @through_left_side(cell + across) * right,
    y: @through_bottom(cell) * (1.0 - high) + @through_bottom(cell + up) * high,
  }
}

// `wetness` is the share of each cell that's water, and `gravity` is the pull on water in oil.
// `unrest` is how far that is from its pull at rest.
pub fn Current.advance(edit self, wetness: [F64], gravity: Vector, unrest: F64 = 0.0) {
  @carry_spin()
  @twist(wetness, gravity, unrest)
  for _ in 0..sweeps { @relax_stream() }
  @limit_speed()
}

fn Current.carry_spin(edit self) {
  for corner in @free_corners {
    speed = (@stream[corner + up] - @stream[corner - up]) / 2.0
    @spare[corner] = upstream(@spin, corner, across, speed)
  }

  for corner in @free_corners { @spin[corner] = @spare[corner] }
  for corner in @free_corners {
    speed = (@stream[corner - across] - @stream[corner + across]) / 2.0
    @spare[corner] = upstream(@spin, corner, up, speed)
  }

  for corner in @free_corners { @spin[corner] = @spare[corner] }
}

// The value that will be at a corner after one step along a line. A cubic keeps small eddies alive,
// where a straight line would smear them away. Viscosity evens it out a little with its neighbors.
inline fn upstream(values: [F64], corner: Int, stride: Int, speed: F64) -> F64 {
  back = if speed > 0.0 { -stride } else { stride }
  distance = speed.abs()
  (ahead, here) = (values[corner - back], values[corner])
  (behind, far_behind) = (values[corner + back], values[corner + 2 * back])
  bend = ahead - 2.0 * here + behind
  bend_behind = here - 2.0 * behind + far_behind
  curve = distance * (1.0 - distance) * ((2.0 - distance) * bend + (1.0 + distance) * bend_behind)
  here + distance * (behind - here) - curve / 6.0 + viscosity * bend
}

fn Current.twist(edit self, wetness: [F64], gravity: Vector, unrest: F64) {
  for corner in @free_corners {
    rising = wetness[corner] - wetness[corner - across - up]
    falling = wetness[corner - up] - wetness[corner - across]
    sideways = gravity.x + unrest * ripples[corner / rows]
    torque = (gravity.y * (rising + falling) - sideways * (rising - falling)) / 2.0
    @spin[corner] = @spin[corner] * (1.0 - drag) + torque
  }
}

// One sweep of successive over-relaxation. A few are enough, since the last step's stream is close.
fn Current.relax_stream(edit self) {
  for corner in @free_corners {
    around = @stream[corner - up]
      + @stream[corner + up]
      + @stream[corner - across]
      + @stream[corner + across]
    @stream[corner] += overshoot * ((around + @spin[corner]) / 4.0 - @stream[corner])
  }
}

pub fn Current.fastest(self) -> F64 {
  var fastest = 0.0
  for corner in first_corner..last_corner {
    speed = @through_left_side(corner).abs() + @through_bottom(corner).abs()
    if speed > fastest { fastest = speed }
  }

  fastest
}

fn Current.limit_speed(edit self) {
  fastest = @fastest()
  if fastest <= top_speed { return }
  for corner in @free_corners {
    @spin[corner] *= top_speed / fastest
    @stream[corner] *= top_speed / fastest
  }
}
