// Finds the moving water that touches a castle.
import ./beach { Beach }
import ./castle { Blow, Castle }
import ./current { Current }
import ./grid { Cell, cell_at, center_of, row_at }
import ./sea { Sea }

// Water is moving if it's faster than this, in cells a step. That's 3 cells a second.
const slowest_moving = 0.025

// A cell of water takes this many grains at each step, times the square of its speed.
const bite = 11_000.0

// One for each side of a castle's cell that has a cell of moving water against it.
pub fn blows_on(castle: Castle, beach: Beach, sea: Sea, current: Current) -> List<Blow> {
  var blows = List<Blow>()
  for column in castle.first()..=castle.last() {
    if not castle.stands_on(column) { continue }
    top = beach.walled_rows(column)
    for inward in [1, -1] {
      beside = column - inward

      // The film that drains through the beach is under the castle's foot.
      for row in row_at(max(beach.heights[column], beach.heights[beside]))..top {
        if force_in(cell_at(beside, row), sea, current) is some(grains) {
          blows.push(Blow { column, inward, grains })
        }
      }
    }

    if force_in(cell_at(column, top), sea, current) is some(grains) {
      blows.push(Blow { column, inward: 0, grains })
    }
  }

  blows
}

// How many grains a cell's water would take, or none unless it's mostly water and is moving.
fn force_in(cell: Cell, sea: Sea, current: Current) -> Int? {
  if not sea.is_mostly_water(cell) { return none }
  speed = current.velocity_at(center_of(cell)).length()
  if speed > slowest_moving { (bite * speed * speed).ceil().to_int_clamped() } else { none }
}
