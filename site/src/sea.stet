// What's in each cell of the bottle: sand, or else some water and some oil.
import ./beach { Beach, base_column, first_sandy_column }
import ./glass
import ./grid { Cell, Column, Row, cell_at, cell_count, center_of, columns, rows }
import ./liquid { Liquid, units_per_cell }
import ./vector { Vector }

pub const sea_level = 27.0

// The water fades into the oil over a few cells. This sets how many.
pub const boundary_thickness = 0.5

pub type Kind = water | oil

pub type Sea {
  // A cell is open unless it's glass or sand.
  pub readonly is_open: List<Bool>,
  pub readonly water: Liquid,
  pub readonly oil: Liquid,
}
  claim @is_open.size == cell_count
  // No liquid is ever buried, where it would be counted but couldn't be seen.
  claim every cell in 0..cell_count {
    @is_open[cell] or (@water.cells[cell] == 0 and @oil.cells[cell] == 0)
  }
  // No method, even one that's added later, changes the amount of either liquid or of solid.
  claim every method {
    @sealed() == old @sealed()
      and @is_open.count(is_open => is_open) == old @is_open.count(is_open => is_open)
  }

// A calm sea beside this beach.
pub fn Sea.new(beach: Beach) -> Sea {
  is_open = List.filled_by(cell_count, cell => {
    glass.holds(cell) and center_of(cell).y > bed_under(beach, cell / rows)
  })

  Sea.filled(is_open, List.filled_by(cell_count, cell => calm_water(cell % rows, sea_level)))
}

// Each open cell has so many units of water, and is topped up with oil.
pub fn Sea.filled(take is_open: List<Bool>, water_in: [Int]) -> Sea {
  require is_open.size == cell_count, water_in.size == cell_count

  water = List.filled_by(cell_count, cell => if is_open[cell] { water_in[cell] } else { 0 })
  oil = List.filled_by(cell_count, cell => if is_open[cell] {
    units_per_cell - water[cell]
  } else {
    0
  })

  Sea { is_open, water: Liquid(water), oil: Liquid(oil) }
}

// The steps that the cells make are kept under the smooth sand that's drawn. So the last thin film
// of a wave drains away through the top of the sand.
fn bed_under(beach: Beach, column: Column) -> F64 { beach.heights[column] - 1.4 }

// The units of water in each cell of a row, where the sea lies still at this level.
pub fn calm_water(row: Row, level: F64) -> Int {
  share = 1.0 / (1.0 + ((F64(row) + 0.5 - level) / boundary_thickness).exp())
  (share * F64(units_per_cell)).round().to_int_clamped(0, units_per_cell)
}

// What the bottle was sealed with. Each Liquid's own claim says that it still has just that.
pub fn Sea.sealed(self) -> (Int, Int) { (@water.sealed, @oil.sealed) }

pub spec fn Sea.has_no_droplets(self) -> Bool {
  @water.droplets.is_empty() and @oil.droplets.is_empty()
}

pub inline fn Sea.units_in(self, cell: Int) -> Int { @water.cells[cell] + @oil.cells[cell] }

// The share of a cell's liquid that's water.
pub inline fn Sea.wetness(self, cell: Int) -> F64 {
  F64(@water.cells[cell]) / F64(max(@units_in(cell), 1))
}

// This is where the wetness is at least a half, which is the part of the sea that's drawn blue.
pub inline fn Sea.is_mostly_water(self, cell: Cell) -> Bool {
  @water.cells[cell] >= max(@oil.cells[cell], 1)
}

// Sends `total` units from one cell to another, of which as near to `water` as can be are water.
pub fn Sea.pour(edit self, from: Cell, to: Cell, total: Int, water: Int) {
  claim @is_open == old @is_open

  if from == to or not @is_open[from] or not @is_open[to] { return }
  enough = water.clamp(total - @oil.cells[from], total + @oil.cells[to])
  possible = enough.clamp(-@water.cells[to], @water.cells[from])
  @water.pour(from, to, possible)
  @oil.pour(from, to, total - possible)
}

// Sends one liquid alone from one cell to another.
pub fn Sea.send(edit self, kind: Kind, from: Cell, to: Cell, units: Int) {
  claim @is_open == old @is_open

  if from == to or not @is_open[from] or not @is_open[to] { return }
  match kind {
    :water => @water.pour(from, to, units)
    :oil => @oil.pour(from, to, units)
  }
}

pub fn Sea.liquid(self, kind: Kind) -> read Liquid {
  match kind {
    :water => @water
    :oil => @oil
  }
}

// Gathers all that these cells have of one liquid into a droplet.
pub fn Sea.condense(edit self, kind: Kind, cells: [Cell], position: Vector) {
  match kind {
    :water => @water.shed(cells, position)
    :oil => @oil.shed(cells, position)
  }
}

pub fn Sea.move_droplet(edit self, kind: Kind, index: Int, position: Vector) {
  match kind {
    :water => @water.move_droplet(index, position)
    :oil => @oil.move_droplet(index, position)
  }
}

// Empties a droplet into a cell, unless that's solid.
pub fn Sea.rejoin(edit self, kind: Kind, index: Int, cell: Cell) {
  claim if @is_open[cell] {
    @liquid(kind).cells[cell]
      == old @liquid(kind).cells[cell] + old @liquid(kind).droplets[index].units
  }

  if not @is_open[cell] { return }
  match kind {
    :water => @water.rejoin(index, cell)
    :oil => @oil.rejoin(index, cell)
  }
}

// The lowest open row of a column. A column with none is solid to the top.
pub fn Sea.floor_of(self, column: Column) -> Row {
  claim every below in 0..result { not @is_open[cell_at(column, below)] }

  var row: Row = 0
  while row < rows - 1 and not @is_open[cell_at(column, row)] { row += 1 }
  row
}

// The highest open row of a column, or its lowest row if none is open.
pub fn Sea.ceiling_of(self, column: Column) -> Row {
  var row: Row = rows - 1
  while row > 0 and not @is_open[cell_at(column, row)] { row -= 1 }
  row
}

// Whether every cell that a castle reaches into is solid, as well as all those under it.
pub spec fn Sea.has_walls_of(self, beach: Beach) -> Bool {
  every column in 0..columns {
    every row in 0..beach.walled_rows(column) { not @is_open[cell_at(column, row)] }
  }
}

// Moves one cell of sand from where the beach has sunk most to where it has risen most. Returns
// false if the cells are already as near to the beach's shape as they can be.
pub fn Sea.follow(edit self, beach: Beach) -> Bool {
  claim result or @has_walls_of(beach)

  (from, to) = @next_slide(beach) else return false
  @move_sand(from, to)

  // The displaced liquid is passed up one column and down the other. So one column sinks and the
  // other rises, and no oil is left on the sea bed or water on a dune.
  var carrier = from
  for cell in @open_cells_above(from) + @open_cells_above(to).reversed() {
    @trade(carrier, cell)
    carrier = cell
  }

  true
}

fn Sea.open_cells_above(self, cell: Cell) -> List<Cell> {
  var cells = List<Cell>()
  for above in cell + 1..cell_count {
    if not @is_open[above] { break }
    cells.push(above)
  }

  cells
}

fn Sea.trade(edit self, one: Cell, other: Cell) {
  @pour(one, other, @units_in(one) - @units_in(other), @water.cells[one] - @water.cells[other])
}

fn Sea.next_slide(self, beach: Beach) -> (Cell, Cell)? {
  claim result is not none or @has_walls_of(beach)

  var from: Cell = 0, to: Cell = 0, most = F64.min_value(), least = F64.max_value()
  var is_wall_unfinished = false
  for column in first_sandy_column..base_column {
    invariant is_wall_unfinished or every done in 0..column {
      every row in 0..beach.walled_rows(done) { not @is_open[cell_at(done, row)] }
    }

    floor = @floor_of(column)
    var excess = F64(floor) - bed_under(beach, column)

    // A castle has exactly the cells that it needs, and the rest of the beach shares the others.
    if beach.has_castle(column) {
      if floor == beach.walled_rows(column) { continue }
      is_wall_unfinished = true
      excess = F64(rows * (floor - beach.walled_rows(column)))
    }

    if excess > most and glass.holds(cell_at(column, floor - 1)) {
      (from, most) = (cell_at(column, floor - 1), excess)
    }

    if excess < least { (to, least) = (cell_at(column, floor), excess) }
  }

  if is_wall_unfinished or most - least > 1.05 { (from, to) } else { none }
}

// The sand trades places with the liquid that was in its way.
fn Sea.move_sand(edit self, from: Cell, to: Cell) {
  if @is_open[from] or not @is_open[to] { return }
  @water.pour(to, from, @water.cells[to])
  @oil.pour(to, from, @oil.cells[to])
  @is_open.swap(from, to)
}
