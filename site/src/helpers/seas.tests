// Ways to set up a sea by itself, and to measure it.
import ../beach { Beach }
import ../grid { Column, cell_count, center_of, rows }
import ../liquid { units_per_cell }
import ../sea { Sea, boundary_thickness }

// Moves the sea's solid cells until they have this beach's shape.
pub fn fit_to(edit sea: Sea, beach: Beach) {
  while sea.follow(beach) {}
}

// A calm sea that's sealed with this beach, and has made room for any castles on it.
pub fn sea_beside(beach: Beach) -> Sea {
  var sea = Sea(beach)
  fit_to(edit sea, beach)
  sea
}

// Builds a castle on the strand, which this sea is beside.
pub fn build_castle(edit sea: Sea, middle: Int) -> Beach {
  var beach = Beach(:strand)
  beach.build(middle)
  fit_to(edit sea, beach)
  beach
}

// A sea at rest, whose surface has this height at each place along the bottle.
pub fn sea_up_to(is_open: List<Bool>, level: fn(F64) -> F64) -> Sea {
  water = List.filled_by(cell_count, cell => {
    center = center_of(cell)
    share = 1.0 / (1.0 + ((center.y - level(center.x)) / boundary_thickness).exp())
    (share * F64(units_per_cell)).round().to_int_clamped(0, units_per_cell)
  })

  Sea.filled(is_open, water)
}

// How high a column's water would stand if it all lay on the bed. `water` has each cell's units.
pub fn level_of(water: [Int], sea: Sea, column: Column) -> F64 {
  units = water[column * rows..(column + 1) * rows].sum()
  F64(sea.floor_of(column)) + F64(units) / F64(units_per_cell)
}

// How steeply the water falls toward the beach, as it does at the face of a wave that's coming in.
pub fn face_slope(sea: Sea, column: Column) -> F64 {
  (level_of(sea.water.cells, sea, column - 2) - level_of(sea.water.cells, sea, column + 2)) / 4.0
}
