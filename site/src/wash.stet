// Finds the moving water that touches a castle.
import ./beach { Beach }
import ./castle { Blow, Castle, Grains, grains_per_cell }
import ./current { Current }
import ./grid { Cell, Column, Row, cell_at, center_of, row_at }
import ./sea { Sea }
import ./shore { has_water }

// Water is moving if it's faster than this, in cells a step. That's 3 cells a second.
const slowest_moving = 0.025

// A cell of water takes this many grains at each step, times the square of its speed.
const bite = 11_000.0

// The rule for wear: a cell that's at least half water, and going at over 3 cells a second, is on
// top of one of the castle's columns or against its side.
pub spec fn is_washed(castle: Castle, beach: Beach, sea: Sea, current: Current) -> Bool {
  any column in castle.middle - 4..=castle.middle + 4 {
    top = beach.walled_rows(column)
    castle.stands_on(column)
      and (has_moving_water(sea, current, column, top)
        or any row in row_at(beach.heights[column])..top {
          has_moving_water(sea, current, column - 1, row)
            or has_moving_water(sea, current, column + 1, row)
        })
  }
}

// Whether each castle that's standing has all the sand that it had on the beach `before`, or else
// was being washed then.
pub spec fn explains_wear(beach: Beach, before: Beach, sea: Sea, current: Current) -> Bool {
  every castle in beach.castles {
    any was in before.castles {
      castle.is_remnant_of(was)
        and (castle.has_all_sand_of(was) or is_washed(was, before, sea, current))
    }
  }
}

// Whether each castle that stood `before` is still standing as it was, or else was being washed.
pub spec fn explains_falls(beach: Beach, before: Beach, sea: Sea, current: Current) -> Bool {
  every was in before.castles {
    is_washed(was, before, sea, current)
      or any castle in beach.castles { castle.has_all_sand_of(was) }
  }
}

spec fn has_moving_water(sea: Sea, current: Current, column: Column, row: Row) -> Bool {
  has_water(sea, column, row)
    and current.velocity_at(center_of(cell_at(column, row))).length() > 0.025
}

// One for each side of a castle's cell that has a cell of moving water against it.
pub fn blows_on(castle: Castle, beach: Beach, sea: Sea, current: Current) -> List<Blow> {
  claim result.is_empty() or is_washed(castle, beach, sea, current)

  var blows = List<Blow>()
  for column in castle.first()..=castle.last() {
    if not castle.stands_on(column) { continue }
    top = beach.walled_rows(column)
    for inward in [1, -1] {
      beside = column - inward

      // The film that drains through the beach is under the castle's foot.
      for row in max(row_at(beach.heights[column]), row_at(beach.heights[beside]))..top {
        if force_in(cell_at(beside, row), sea, current) is some(grains) {
          blows.push(Blow { column, inward, grains })
        }
      }
    }

    if force_in(cell_at(column, top), sea, current) is some(grains) {
      blows.push(Blow { column, inward: 0, grains })
    }
  }

  blows
}

// How many grains a cell's water would take, or none unless it's mostly water and is moving.
fn force_in(cell: Cell, sea: Sea, current: Current) -> Grains? {
  if not sea.is_mostly_water(cell) { return none }
  speed = current.velocity_at(center_of(cell)).length()
  if speed > slowest_moving {
    (bite * speed * speed).ceil().to_int_clamped(1, grains_per_cell)
  } else {
    none
  }
}
