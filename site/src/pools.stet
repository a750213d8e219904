// Where the water would lie if it were at rest: at one level, apart from any pools that a dune or a
// castle cuts off. This only proposes, and moves nothing.
import ./grid { Column, cell_at, cell_count, column_at, columns, rows }
import ./sea { Sea, calm_water }

// A pool spills when it's this near to the solid top of a ridge. A castle's cells reach up to that
// much higher than it's drawn, so any fuller a pool would stand above its wall.
const freeboard = 1.0

// The columns from `first` up to `end`, and how many open cells they have in each row.
data Basin { first: Int, end: Int, widths: List<Int> }

fn Basin.new(sea: Sea, first: Int, end: Int) -> Basin {
  var widths = List.filled(rows, 0)
  for cell in first * rows..end * rows {
    if sea.is_open[cell] { widths[cell % rows] += 1 }
  }

  Basin { first, end, widths }
}

fn Basin.units_up_to(self, level: F64) -> Int {
  List.filled_by(rows, row => @widths[row] * calm_water(row, level)).sum()
}

// The highest column that has lower ground on both sides, if there is one.
fn Basin.ridge(self, sea: Sea) -> Column? {
  var left = @first, right = @end - 1
  while left < right and sea.floor_of(left) >= sea.floor_of(left + 1) { left += 1 }
  while left < right and sea.floor_of(right) >= sea.floor_of(right - 1) { right -= 1 }
  if left == right { return none }
  var highest: Column = left
  for column in left..right {
    if sea.floor_of(column) > sea.floor_of(highest) { highest = column }
  }

  highest
}

// The units of water that each cell would have. They add up to all that there is, with the
// droplets.
pub fn resting_water(sea: Sea) -> List<Int> {
  var in_column = sea.water.cells.chunks(rows).map(cells => cells.sum())
  for droplet in sea.water.droplets { in_column[column_at(droplet.position.x)] += droplet.units }
  var cells = List.filled(cell_count, 0)
  Basin(sea, 0, columns).share_out(sea, edit in_column, edit cells)
  cells
}

// Unless there's enough water to top the ridge, each side keeps as much of its own as it can hold.
fn Basin.share_out(self, sea: Sea, edit in_column: List<Int>, edit cells: List<Int>) {
  units = in_column[@first..@end].sum()
  ridge = @ridge(sea) else return @fill(sea, units, edit cells)
  brim = F64(sea.floor_of(ridge)) - freeboard
  if units >= @units_up_to(brim) { return @fill(sea, units, edit cells) }

  (left, right) = (Basin(sea, @first, ridge), Basin(sea, ridge, @end))
  on_left = in_column[@first..ridge].sum()
  spilled = on_left - on_left.clamp(units - right.units_up_to(brim), left.units_up_to(brim))
  in_column[ridge - 1] -= spilled
  in_column[ridge] += spilled
  left.share_out(sea, edit in_column, edit cells)
  right.share_out(sea, edit in_column, edit cells)
}

// Lays this much water at one level.
fn Basin.fill(self, sea: Sea, units: Int, edit cells: List<Int>) {
  var low = -F64(rows), high = 2.0 * F64(rows)
  for _ in 0..50 {
    level = (low + high) / 2.0
    if @units_up_to(level) <= units { low = level } else { high = level }
  }

  // A whole row gains a unit at once, so some of its cells get one more than the rest.
  var spare = units - @units_up_to(low)
  for cell in @first * rows..@end * rows {
    if not sea.is_open[cell] { continue }
    least = calm_water(cell % rows, low)
    extra = min(calm_water(cell % rows, high) - least, spare)
    cells[cell] = least + extra
    spare -= extra
  }
}
