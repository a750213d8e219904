// One liquid, counted in whole units. The physics elsewhere only proposes moves. They're all made
// here, where no unit can be made or lost.
import math { pi }
import ./grid { Cell, cell_count }
import ./vector { Vector }

pub const units_per_cell = 10_000

// A drop that's too small for the grid, adrift in the other liquid. Its age is in steps.
pub data Droplet { units: Int, position: Vector, age: Int = 0 }

pub fn Droplet.radius(self) -> F64 { (F64(@units) / F64(units_per_cell) / pi).sqrt() }

pub type Liquid {
  pub readonly cells: List<Int>,
  pub readonly droplets: List<Droplet>,

  // How many units went in before the bottle was sealed.
  pub readonly sealed: Int,
}
  claim @cells.sum() + @droplets.sum(droplet => droplet.units) == @sealed
  claim @cells.size == cell_count
  claim every units in @cells { units >= 0 }
  claim every droplet in @droplets { droplet.units > 0 }

pub fn Liquid.new(take cells: List<Int>) -> Liquid {
  require cells.size == cell_count, cells.all(units => units >= 0)
  claim result.cells == cells and result.droplets.is_empty()

  Liquid { sealed: cells.sum(), cells, droplets: [] }
}

// These two count afresh, so that what the page shows is a measurement.
pub fn Liquid.units_in_cells(self) -> Int { @cells.sum() }
pub fn Liquid.units_in_droplets(self) -> Int { @droplets.sum(droplet => droplet.units) }

// Moves units from one cell to another, or back if `units` is negative. A cell can't give more than
// it has.
pub fn Liquid.pour(edit self, from: Cell, to: Cell, units: Int) {
  require from != to
  claim @sealed == old @sealed
  claim @cells[to] == old @cells[to] + units.clamp(-old @cells[to], old @cells[from])
  claim every cell in 0..cell_count {
    cell == from or cell == to or @cells[cell] == old @cells[cell]
  }

  moved = units.clamp(-@cells[to], @cells[from])
  @cells[from] -= moved
  @cells[to] += moved
}

// Makes a droplet of all that's in these cells, if they have anything.
pub fn Liquid.shed(edit self, cells: [Cell], position: Vector) {
  claim @sealed == old @sealed
  claim every other in 0..cell_count { @cells[other] <= old @cells[other] }

  var units = 0
  for cell in cells {
    invariant units >= 0 and @cells.sum() + units == old @cells.sum()

    units += replace(edit @cells[cell], 0)
  }

  if units > 0 { @droplets.push(Droplet { units, position }) }
}

pub fn Liquid.move_droplet(edit self, index: Int, position: Vector) {
  require 0 <= index < @droplets.size
  claim @sealed == old @sealed and @cells == old @cells

  @droplets[index].position = position
  @droplets[index].age += 1
}

// Empties a droplet into a cell. The last droplet takes its place in the list.
pub fn Liquid.rejoin(edit self, index: Int, cell: Cell) {
  require 0 <= index < @droplets.size
  claim @sealed == old @sealed
  claim every other in 0..cell_count { other == cell or @cells[other] == old @cells[other] }
  claim @cells[cell] == old @cells[cell] + old @droplets[index].units

  @cells[cell] += @droplets.swap_remove(index).units
}
