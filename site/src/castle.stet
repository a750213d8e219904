// One sandcastle. It's a depth of sand in each of its columns, which rides on the beach under it.

// It spans this many columns on each side of its middle one.
pub const wing = 4
pub const width = 2 * wing + 1

// A new castle's top is this many cells above the highest sand under it.
pub const wall_height = 6.0

// Its sand is counted in whole grains.
pub const grains_per_cell = 10_000

// Each castle that's standing flies a different one.
pub table Flag | title: Str | color: Literal {
  red          | "Red"      | "#d8433b"
  green        | "Green"    | "#2f9e6b"
  purple       | "Purple"   | "#8a56c4"
}

pub data Castle {
  flag: Flag,
  middle: Int,

  // The grains that each column was built with, and those that it has now, from the left.
  built: [Int; width],
  grains: [Int; width],
}

// `sand` has the height of the beach in each column of the bottle.
pub fn Castle.new(flag: Flag, middle: Int, sand: [F64]) -> Castle {
  top = top_for(middle, sand)
  var built = [0; width]
  for i in 0..width {
    depth = top - sand[middle - wing + i]
    built[i] = (depth * F64(grains_per_cell)).floor().to_int() else panic("sand has a height")
  }

  Castle { flag, middle, built, grains: built }
}

// How high the top of a new castle would be. Some of its columns may be outside the bottle.
pub fn top_for(middle: Int, sand: [F64]) -> F64 {
  var highest = 0.0
  for column in max(middle - wing, 0)..min(middle + wing + 1, sand.size) {
    highest = max(highest, sand[column])
  }

  highest + wall_height
}

pub fn in_cells(grains: Int) -> F64 { F64(grains) / F64(grains_per_cell) }

pub fn Castle.first(self) -> Int { @middle - wing }

pub fn Castle.grains_in(self, column: Int) -> Int {
  if 0 <= column - @first() < width { @grains[column - @first()] } else { 0 }
}

// A column that has been worn right away is ordinary beach again.
pub fn Castle.stands_on(self, column: Int) -> Bool { @grains_in(column) > 0 }

pub fn Castle.rises_above(self, height: F64, sand: [F64]) -> Bool {
  any i, grains in @grains { sand[@first() + i] + in_cells(grains) > height }
}
