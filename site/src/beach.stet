// The shape of the sand, and the castles on it. The bottle is sealed, so sand that's piled up in
// one place has to come from the rest of the beach.
import ./castle { Blow, Castle, Flag, in_cells }
import ./glass
import ./grid { Column, Row, column_at, columns, rows }
import ./vector { Vector }

// The area under the sand's surface, in cells, with that of the castles.
const sand_area = 3200.0

// The birds need room to fly over the tallest dune, or castle.
pub const tallest_dune = 47.0

// Sand slides down anything steeper than this.
const steepest_slope = 0.75
const brush_radius = 13.0

// A castle that slumps spreads at least this far from its middle, and sand that's washed off one
// spreads this far.
const mound_radius = 4.0
const apron_radius = 24.0

// Each profile gives heights at even steps from the shoulder to the base.
pub table Shape | label: Str | profile: [F64; 12] {
  strand        | "Strand"   | [2.0, 2.0, 2.0, 4.0, 9.0, 15.0, 21.0, 26.5, 31.5, 36.5, 41.0, 44.0]
  bank          | "Bank"     | [2.0, 2.0, 2.0, 2.0, 2.0, 9.0, 20.0, 31.0, 38.0, 41.0, 43.0, 45.0]
  sandbar       | "Sandbar"  | [2.0, 2.0, 7.0, 18.0, 13.0, 8.0, 13.0, 22.0, 29.0, 35.0, 40.0, 44.0]
  island        | "Island"   | [2.0, 2.0, 8.0, 17.0, 26.0, 34.0, 39.0, 37.0, 29.0, 20.0, 10.0, 3.0]
}

pub type Beach {
  // The height of the ordinary sand at the middle of each column, or of the glass if that's bare.
  pub readonly heights: List<F64>,
  pub readonly castles: List<Castle> = [],

  // The most waves that any castle has met, even one that's gone.
  pub readonly most_waves: Int = 0,
}
  claim @heights.size == columns
  // No castle ever gains sand, even by a method that's added later.
  claim every method except [build] {
    @castles.size <= old @castles.size and every castle in @castles {
      any was in old @castles { castle.is_remnant_of(was) }
    }
  }
  // Only the weather takes sand from a castle and leaves it standing.
  claim every method except [build, weather] {
    every castle in @castles { old @castles.has(castle) }
  }

pub fn Beach.new(shape: Shape) -> Beach {
  var beach = Beach { heights: List.filled_by(columns, column => profile_at(shape, column)) }
  for _ in 0..12 { beach.smooth(_ => 1.0) }
  beach.rebalance()
  beach
}

fn profile_at(shape: Shape, column: Int) -> F64 {
  place = max(F64(column) - glass.shoulder, 0.0) / (F64(columns) - glass.shoulder) * 11.0
  before = place.floor().to_int_clamped(0, 10)
  blend(shape.profile[before], shape.profile[before + 1], place - F64(before))
}

fn blend(from: F64, to: F64, share: F64) -> F64 { from + (to - from) * share }

pub fn Beach.height_at(self, x: F64) -> F64 {
  place = (x - 0.5).clamp(0.0, F64(columns - 1))
  before = place.floor().to_int_clamped(0, columns - 2)
  blend(@heights[before], @heights[before + 1], place - F64(before))
}

pub fn Beach.slope_at(self, x: F64) -> F64 { (@height_at(x + 1.0) - @height_at(x - 1.0)) / 2.0 }

pub fn Beach.has_castle(self, column: Int) -> Bool {
  @castles.any(castle => castle.stands_on(column))
}

// The top of a column's castle, or of its sand if it has none.
pub fn Beach.top_of(self, column: Column) -> F64 {
  standing = @castles.first_where(castle => castle.stands_on(column)) else return @heights[column]
  @heights[column] + in_cells(standing.grains_in(column))
}

// How many of a column's cells, from the bottom, have to be solid for its castle to fill no others.
pub fn Beach.walled_rows(self, column: Column) -> Row {
  if @has_castle(column) { @top_of(column).ceil().to_int_clamped(0, rows - 1) } else { 0 }
}

pub fn Beach.build(edit self, middle: Int) {
  claim @castles.size == old @castles.size + 1 and @castles[..old @castles.size] == old @castles

  flag = Flag.all.first_where(flag => @castles.all(castle => castle.flag != flag))
    else panic("there's a flag for each castle that may stand")
  @castles.push(Castle(flag, middle, @heights))
  @make_up_area((_, depth) => depth, -1.0)
}

// Whether it has the same sand, and the same castles with the same figures.
pub spec fn Beach.has_shape_of(self, was: Beach) -> Bool {
  // Then whatever was clear of the castles still is.
  claim every column in 0..columns {
    if result {
      @has_castle(column) == was.has_castle(column)
        and identical(@top_of(column), was.top_of(column))
    }
  }

  identical(@heights, was.heights)
    and @castles.size == was.castles.size
    and every i, castle in @castles {
      castle.has_all_sand_of(was.castles[i]) and castle.waves == was.castles[i].waves
    }
}

// Whether each castle that's standing has the figures that it had.
pub spec fn Beach.has_spared(self, was: Beach) -> Bool {
  every castle in @castles {
    any earlier in was.castles {
      castle.has_all_sand_of(earlier) and castle.waves == earlier.waves
    }
  }
}

// Gives each castle its blows for one step.
pub fn Beach.weather(edit self, blows: [List<Blow>]) {
  require blows.size == @castles.size
  claim every castle in @castles {
    any i, was in old @castles {
      castle.is_remnant_of(was) and (castle.has_all_sand_of(was) or not blows[i].is_empty())
    }
  }

  claim every i, was in old @castles {
    not blows[i].is_empty() or any castle in @castles { castle.has_all_sand_of(was) }
  }

  // With no blows, no sand moves at all.
  claim if blows.all(on_one => on_one.is_empty()) { @has_shape_of(old self) }

  for i in reverse 0..@castles.size {
    invariant @castles.size >= i and @castles[..i] == old @castles[..i]
    invariant every j in i..blows.size {
      not blows[j].is_empty()
        or any castle in @castles[i..] { castle.has_all_sand_of(old @castles[j]) }
    }

    @castles[i].weather(blows[i])
    @most_waves = max(@most_waves, @castles[i].waves)
    if blows[i].is_empty() { continue }
    @heap_around(@castles[i].middle, apron_radius)
    if @castles[i].is_spent() { @slump(i) }
  }
}

// Turns each of these castles into a mound of ordinary sand.
pub fn Beach.level(edit self, is_doomed: fn(Castle) -> Bool) {
  for i in reverse 0..@castles.size {
    if is_doomed(@castles[i]) { @slump(i) }
  }
}

pub fn Beach.level_all(edit self) {
  claim @castles.is_empty()

  while not @castles.is_empty() { @slump(0) }
}

fn Beach.slump(edit self, index: Int) {
  require 0 <= index < @castles.size
  claim @castles == old @castles[..index] + old @castles[index + 1..]

  @heap_around(@castles.remove(index).middle, mound_radius)
}

fn Beach.level_lifted(edit self) {
  sand = copy @heights
  @level(castle => castle.rises_above(tallest_dune, sand))
}

// Lays down the sand that a castle has just given up. A deeper heap spreads further.
fn Beach.heap_around(edit self, middle: Int, radius: F64) {
  claim @castles == old @castles

  center = Vector { x: F64(middle) + 0.5 }
  @make_up_area((column, depth) => depth * nearness(column, center, radius + 2.0 * depth), 1.0)
}

// Adds a layer of sand, or takes one off if `way` is -1, that's just deep enough to leave the right
// amount. `layer` gives its thickness in a column, for a depth.
fn Beach.make_up_area(edit self, layer: fn(Int, F64) -> F64, way: F64) {
  var low = 0.0, high = tallest_dune
  for _ in 0..30 {
    depth = (low + high) / 2.0
    area = area_under(@with_layer(column => layer(column, depth), way))
    if (area - @ordinary_area()) * way < 0.0 { low = depth } else { high = depth }
  }

  @heights = @with_layer(column => layer(column, high), way)

  // If it's as steep as it can be all around the castles, they have to rise or sink with it.
  if high == tallest_dune { @rebalance() }
}

// The layer leaves the sand under the castles alone, and thins out where it would be too steep.
fn Beach.with_layer(self, thickness: fn(Int) -> F64, way: F64) -> List<F64> {
  var heights = List.filled_by(columns, column => {
    if @has_castle(column) { return @heights[column] }
    (@heights[column] + way * thickness(column)).clamp(lowest[column], highest[column])
  })

  for step in [1, -1] {
    for i in 1..columns {
      column = if step == 1 { i } else { columns - 1 - i }
      (bare, laid) = (@heights[column], heights[column])
      steepest = heights[column - step] + way * steepest_slope
      heights[column] = steepest.clamp(min(bare, laid), max(bare, laid))
    }
  }

  heights
}

// Draws the sand near a finger a little way toward it.
pub fn Beach.pull_toward(edit self, finger: Vector) {
  @level(castle => castle.stands_on(column_at(finger.x)))
  goal = finger.y.clamp(0.0, tallest_dune)
  for column, edit height in @heights {
    pull = ((goal - height) * 0.2).clamp(-0.6, 0.6)
    height += pull * nearness(column, finger, brush_radius)
  }

  @smooth(column => nearness(column, finger, 3.5 * brush_radius))
  @rebalance()
  @level_lifted()
}

// This is 1 at the finger, and fades to 0 at the radius.
fn nearness(column: Int, finger: Vector, radius: F64) -> F64 {
  offset = (F64(column) + 0.5 - finger.x) / radius
  max(1.0 - offset * offset, 0.0).powi(2)
}

// Returns true once the beach has taken the other one's shape.
pub fn Beach.drift_toward(edit self, other: Beach) -> Bool {
  // A castle that's built on the way keeps its sand.
  var goal = Beach { heights: other.heights, castles: @castles }
  if not @castles.is_empty() { goal.rebalance() }

  var widest_gap = 0.0
  for column, height in @heights {
    widest_gap = max(widest_gap, (goal.heights[column] - height).abs())
  }

  share = 0.15 / max(widest_gap, 0.15)
  for column, edit height in @heights { height = blend(height, goal.heights[column], share) }
  @level_lifted()
  share == 1.0
}

// Rounds off the corners, by a strength from 0 to 1 in each column.
fn Beach.smooth(edit self, strength: fn(Int) -> F64) {
  before = copy @heights
  for column in 1..columns - 1 {
    average = (before[column - 1] + before[column] + before[column + 1]) / 3.0
    @heights[column] = blend(before[column], average, strength(column))
  }
}

// Lets steep sand slide, and then raises or lowers the whole beach to the right amount of sand.
fn Beach.rebalance(edit self) {
  for _ in 0..12 {
    for column in first_sandy_column..columns {
      drop = @heights[column] - @heights[column - 1]
      slide = (drop - drop.clamp(-steepest_slope, steepest_slope)) / 2.0
      @heights[column] -= slide
      @heights[column - 1] += slide
    }
  }

  var low = -tallest_dune, high = tallest_dune
  for _ in 0..30 {
    middle = (low + high) / 2.0
    if area_under(@raised_by(middle)) < @ordinary_area() { low = middle } else { high = middle }
  }

  @heights = @raised_by(high)
}

fn Beach.ordinary_area(self) -> F64 {
  sand_area - in_cells(@castles.sum(castle => castle.grains.sum()))
}

fn area_under(heights: [F64]) -> F64 { heights[first_sandy_column..base_column].sum() }

fn Beach.raised_by(self, lift: F64) -> List<F64> {
  List.filled_by(
    columns,
    column => (@heights[column] + lift).clamp(lowest[column], highest[column]),
  )
}

// No sand lies in the neck or on the shoulder.
pub const first_sandy_column = glass.shoulder.to_int_clamped()
pub const base_column = glass.base.to_int_clamped()
const lowest = List.filled_by(columns, column => glass.bottom_at(F64(column) + 0.5))

const highest = List.filled_by(columns, column => {
  rise = F64(max(column - first_sandy_column, 0)) * steepest_slope
  min(lowest[column] + rise, tallest_dune)
})
