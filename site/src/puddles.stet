// Water that's cut off by a castle or in a hollow drains away through the sand, unless it's wider
// than a castle. If it stayed, the birds would take it for the edge of the sea.
import ./beach { base_column, first_sandy_column }
import ./castle
import ./grid { Cell, Column, Row, cell_at, columns, rows }
import ./liquid { units_per_cell }
import ./pace { Chore, steps_per_second }
import ./sea { Sea, sea_level }
import ./shore { Shore }

// A puddle sinks by 7.5 cells a second, so it's gone while the wave that left it is still going
// out. `seepage` is the units that a column loses each time that it's drained.
const seepage_per_second = units_per_cell * 15 / 2
const seepage = seepage_per_second * Chore.beading.interval / steps_per_second

// Open water reaches this many columns further than it's drawn, as a film under the top of the
// sand.
const fringe = 9

// Water within this many columns of a castle counts as cut off by it, whether or not it's in a
// hollow.
const castle_moat = 4

// From this column on, the glass curves up so steeply that it's more the base than the bottom.
const foot_of_base = base_column - 5

pub fn drain(edit sea: Sea, shore: Shore) {
  claim sea.sealed() == old sea.sealed() and sea.is_open == old sea.is_open

  floors: List<Row> = List.filled_by(columns, column => sea.floor_of(column))
  outlets = open_water(shore)
  for column in first_sandy_column..base_column {
    if outlets.any(outlet => (outlet - column).abs() <= fringe) { continue }

    // Thin water goes too, or a ripple would bring it into view, and droplets that melted here
    // would form again and pile up.
    is_wet = any row in floors[column]..=top_row(column, shore) {
      sea.water.cells[cell_at(column, row)] >= units_per_cell / 10
    }

    if not is_wet { continue }
    if shore.has_castle_near(column, castle_moat)
        or (is_in_hollow(column, floors) and not is_in_lagoon(column, floors)) {
      soak_away(edit sea, column, shore, outlets)
    }
  }
}

// The columns of each stretch of water that's wider than a castle.
fn open_water(shore: Shore) -> List<Column> {
  var found = List<Column>(), first = 0
  for end in 0..=columns {
    if shore.is_covered(end) { continue }
    if end - first > castle.width {
      for column in first..end { found.push(column) }
    }

    first = end + 1
  }

  found
}

// Whether there's higher ground on both sides, be it sand or glass.
fn is_in_hollow(column: Column, floors: [Row]) -> Bool {
  (any left in first_sandy_column..column { floors[left] > floors[column] })
    and any right in column..columns { floors[right] > floors[column] }
}

// A lagoon lies against the base, where the sand is below the sea's level, as it is behind the
// Island. It's in no bird's way, so it stays however small it is.
fn is_in_lagoon(column: Column, floors: [Row]) -> Bool {
  F64(floors[foot_of_base]) < sea_level
    and every right in column..foot_of_base { floors[right] <= floors[column] }
}

// This takes in the faint edge that's over a column's water, or on its sand.
fn top_row(column: Column, shore: Shore) -> Row {
  min(shore.spots[column].crest / 10 + 1, rows - 1)
}

// The water goes from the top down. It trades places with oil from all along the surface of the
// open water, so that it makes no ripple there.
fn soak_away(edit sea: Sea, column: Column, shore: Shore, outlets: [Column]) {
  floor = sea.floor_of(column)
  var row = top_row(column, shore)
  for outlet in outlets {
    while row > floor and sea.water.cells[cell_at(column, row)] == 0 { row -= 1 }
    sea.pour(cell_at(column, row), surface_of(sea, outlet), 0, seepage.ceil_div(outlets.size))
  }
}

// The first cell up from a column's floor that isn't mostly water.
fn surface_of(sea: Sea, column: Column) -> Cell {
  var cell = cell_at(column, sea.floor_of(column))
  while sea.is_mostly_water(cell) { cell += 1 }
  cell
}
