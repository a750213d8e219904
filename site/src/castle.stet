// One sandcastle. It's a depth of sand in each of its columns, which rides on the beach under it.
import ./beach { base_column, first_sandy_column }
import ./pace { steps_per_second }
import ./vector { Vector }

// It spans this many columns on each side of its middle one.
pub const wing = 4
pub const width = 2 * wing + 1

// A new castle's top is this many cells above the highest sand under it.
pub const wall_height = 6.0

// Its sand is counted in whole grains.
pub const grains_per_cell = 10_000

// After this many steps with no moving water, which is a second, the next is a new wave.
const lull = steps_per_second

// A blow on a wall is shared by this many columns, so that it crumbles to a slope.
const blow_depth = 3

// Each castle that's standing flies a different one.
pub table Flag | title: Str | color: Literal {
  red          | "Red"      | "#d8433b"
  green        | "Green"    | "#2f9e6b"
  purple       | "Purple"   | "#8a56c4"
}

// All of a castle is on the beach, between the bottle's shoulder and its base.
pub type Middle = Int where first_sandy_column + wing <= it < base_column - wing
pub type Grains = Int where it >= 0

pub data Castle {
  flag: Flag,
  middle: Middle,

  // The grains that each column was built with, and those that it has now, from the left.
  built: [Grains; width],
  grains: [Grains; width],
  waves: Int = 0,
  quiet_steps: Int = lull,
}

// The flag of a castle that has just slumped, which is only for the eye. Its age runs from 0 to 1.
pub data FallenFlag { flag: Flag, foot: Vector, age: F64 = 0.0 }

// Moving water against one column. `inward` is 1 on its left side, -1 on its right and 0 on top.
pub data Blow { column: Int, inward: Int, grains: Grains }

// `sand` has the height of the beach in each column of the bottle.
pub fn Castle.new(flag: Flag, middle: Int, sand: [F64]) -> Castle {
  top = top_for(middle, sand)
  var built: [Grains; width] = [0; width]
  for i in 0..width {
    depth = top - sand[middle - wing + i]
    built[i] = (depth * F64(grains_per_cell)).floor().to_int() else panic("sand has a height")
  }

  Castle { flag, middle, built, grains: built }
}

// How high the top of a new castle would be. Some of its columns may be outside the bottle.
pub fn top_for(middle: Int, sand: [F64]) -> F64 {
  var highest = 0.0
  for column in max(middle - wing, 0)..min(middle + wing + 1, sand.size) {
    highest = max(highest, sand[column])
  }

  highest + wall_height
}

pub fn in_cells(grains: Int) -> F64 { F64(grains) / F64(grains_per_cell) }

pub fn Castle.first(self) -> Int { @middle - wing }
pub fn Castle.last(self) -> Int { @middle + wing }

pub fn Castle.grains_in(self, column: Int) -> Int {
  if @first() <= column <= @last() { @grains[column - @first()] } else { 0 }
}

// A column that has been worn right away is ordinary beach again.
pub fn Castle.stands_on(self, column: Int) -> Bool { @grains_in(column) > 0 }

pub fn Castle.rises_above(self, height: F64, sand: [F64]) -> Bool {
  any i, grains in @grains { sand[@first() + i] + in_cells(grains) > height }
}

// The flag stands at an average that favors the soundest columns, so it keeps to what's left.
pub fn Castle.flag_foot(self, sand: [F64]) -> Vector {
  var sum = Vector {}, weights = 0.0
  for i, grains in @grains {
    (column, weight) = (@first() + i, (F64(grains) / F64(@built[i])).powi(4))
    sum += Vector { x: F64(column) + 0.5, y: sand[column] + in_cells(grains) } * weight
    weights += weight
  }

  sum / weights
}

pub fn Castle.is_spent(self) -> Bool { 4 * @grains.sum() <= @built.sum() }

// It's rounded up, so that 25 means fallen, but it's 100 only while the castle is whole.
pub fn Castle.percent_left(self) -> Int {
  if @grains == @built { 100 } else { min((100 * @grains.sum()).ceil_div(@built.sum()), 99) }
}

// Whether it's the same castle as an earlier one, with no more sand in any column.
pub spec fn Castle.is_remnant_of(self, was: Castle) -> Bool {
  @flag == was.flag
    and @middle == was.middle
    and @built == was.built
    and every i in 0..width { @grains[i] <= was.grains[i] }
}

pub spec fn Castle.has_all_sand_of(self, was: Castle) -> Bool {
  @is_remnant_of(was) and @grains == was.grains
}

// Takes one step's blows, of which there may be none.
pub fn Castle.weather(edit self, blows: [Blow]) {
  claim @is_remnant_of(old self)
  claim if blows.is_empty() { @has_all_sand_of(old self) and @waves == old @waves }

  if blows.is_empty() {
    @quiet_steps = min(@quiet_steps + 1, lull)
    return
  }

  if @quiet_steps == lull { @waves += 1 }
  @quiet_steps = 0
  for blow in blows {
    // Each column takes half as much as the one before it.
    for depth in 0..blow_depth {
      i = blow.column + depth * blow.inward - @first()
      if 0 <= i < width {
        @grains[i] -= min(blow.grains.ceil_div(2 << depth), @grains[i])
      }
    }
  }
}
