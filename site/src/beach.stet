// The shape of the sand. The bottle is sealed, so sand that's piled up in one place has to come
// from the rest of the beach.
import ./glass
import ./grid { columns }
import ./vector { Vector }

// The area under the sand's surface, in cells.
const sand_area = 3200.0

// The birds need room to fly over the tallest dune.
const tallest_dune = 47.0

// Sand slides down anything steeper than this.
const steepest_slope = 0.75
const brush_radius = 13.0

// Each outline gives heights at even steps from the shoulder to the base.
pub table Shape | label: Str | outline: [F64; 12] {
  strand        | "Strand"   | [2.0, 2.0, 2.0, 4.0, 9.0, 15.0, 21.0, 26.5, 31.5, 36.5, 41.0, 44.0]
  bank          | "Bank"     | [2.0, 2.0, 2.0, 2.0, 2.0, 9.0, 20.0, 31.0, 38.0, 41.0, 43.0, 45.0]
  sandbar       | "Sandbar"  | [2.0, 2.0, 7.0, 18.0, 13.0, 8.0, 13.0, 22.0, 29.0, 35.0, 40.0, 44.0]
  island        | "Island"   | [2.0, 2.0, 8.0, 17.0, 26.0, 34.0, 39.0, 37.0, 29.0, 20.0, 10.0, 3.0]
}

// The height of the sand at the middle of each column, or of the glass where that's bare.
pub type Beach { pub readonly heights: List<F64> }
  claim @heights.size == columns

pub fn Beach.new(shape: Shape) -> Beach {
  var beach = Beach { heights: List.filled_by(columns, column => outline_at(shape, column)) }
  for _ in 0..12 { beach.smooth(_ => 1.0) }
  beach.settle()
  beach
}

fn outline_at(shape: Shape, column: Int) -> F64 {
  place = max(F64(column) - glass.shoulder, 0.0) / (F64(columns) - glass.shoulder) * 11.0
  before = place.floor().to_int_clamped(0, 10)
  blend(shape.outline[before], shape.outline[before + 1], place - F64(before))
}

fn blend(from: F64, to: F64, share: F64) -> F64 { from + (to - from) * share }

pub fn Beach.height_at(self, x: F64) -> F64 {
  place = (x - 0.5).clamp(0.0, F64(columns - 1))
  before = place.floor().to_int_clamped(0, columns - 2)
  blend(@heights[before], @heights[before + 1], place - F64(before))
}

pub fn Beach.slope_at(self, x: F64) -> F64 { (@height_at(x + 1.0) - @height_at(x - 1.0)) / 2.0 }

// Draws the sand near a finger a little way toward it.
pub fn Beach.pull_toward(edit self, finger: Vector) {
  goal = finger.y.clamp(0.0, tallest_dune)
  for column, edit height in @heights {
    pull = ((goal - height) * 0.2).clamp(-0.6, 0.6)
    height += pull * nearness(column, finger, brush_radius)
  }

  @smooth(column => nearness(column, finger, 3.5 * brush_radius))
  @settle()
}

// This is 1 at the finger, and fades to 0 at the radius.
fn nearness(column: Int, finger: Vector, radius: F64) -> F64 {
  offset = (F64(column) + 0.5 - finger.x) / radius
  max(1.0 - offset * offset, 0.0).powi(2)
}

// Returns true once the beach has taken the other one's shape.
pub fn Beach.drift_toward(edit self, goal: Beach) -> Bool {
  var widest_gap = 0.0
  for column, height in @heights {
    widest_gap = max(widest_gap, (goal.heights[column] - height).abs())
  }

  share = 0.15 / max(widest_gap, 0.15)
  for column, edit height in @heights { height = blend(height, goal.heights[column], share) }
  share == 1.0
}

// Rounds off the corners, by a strength from 0 to 1 in each column.
fn Beach.smooth(edit self, strength: fn(Int) -> F64) {
  before = copy @heights
  for column in 1..columns - 1 {
    average = (before[column - 1] + before[column] + before[column + 1]) / 3.0
    @heights[column] = blend(before[column], average, strength(column))
  }
}

// Lets steep sand slide, and then raises or lowers the whole beach to the right amount of sand.
fn Beach.settle(edit self) {
  for _ in 0..12 {
    for column in first_sandy_column..columns {
      drop = @heights[column] - @heights[column - 1]
      slide = (drop - drop.clamp(-steepest_slope, steepest_slope)) / 2.0
      @heights[column] -= slide
      @heights[column - 1] += slide
    }
  }

  var low = -tallest_dune, high = tallest_dune
  for _ in 0..30 {
    middle = (low + high) / 2.0
    if area_under(@raised_by(middle)) < sand_area { low = middle } else { high = middle }
  }

  @heights = @raised_by(high)
}

fn area_under(heights: [F64]) -> F64 { heights[first_sandy_column..base_column].sum() }

fn Beach.raised_by(self, lift: F64) -> List<F64> {
  List.filled_by(
    columns,
    column => (@heights[column] + lift).clamp(lowest[column], highest[column]),
  )
}

// No sand lies in the neck or on the shoulder.
pub const first_sandy_column = glass.shoulder.to_int_clamped()
pub const base_column = glass.base.to_int_clamped()
const lowest = List.filled_by(columns, column => glass.bottom_at(F64(column) + 0.5))

const highest = List.filled_by(columns, column => {
  rise = F64(max(column - first_sandy_column, 0)) * steepest_slope
  min(lowest[column] + rise, tallest_dune)
})
