// The inside of the bottle is cut into square cells. They're numbered up each column in turn, from
// the neck on the left to the base on the right.
import ./vector { Vector }

pub const columns = 208
pub const rows = 68
pub const cell_count = columns * rows

// A cell's neighbors are this far from it in a list of cells.
pub const up = 1
pub const across = rows

pub type Column = Int where 0 <= it < columns
pub type Row = Int where 0 <= it < rows
pub type Cell = Int where 0 <= it < cell_count

pub fn cell_at(column: Column, row: Row) -> Cell { column * rows + row }

pub fn column_at(x: F64) -> Column { x.floor().to_int_clamped(0, columns - 1) }
pub fn row_at(y: F64) -> Row { y.floor().to_int_clamped(0, rows - 1) }
pub fn cell_under(point: Vector) -> Cell { cell_at(column_at(point.x), row_at(point.y)) }

pub fn center_of(cell: Cell) -> Vector {
  Vector { x: F64(cell / rows) + 0.5, y: F64(cell % rows) + 0.5 }
}

test "a cell's center is in that cell" (cell: Cell) { expect cell_under(center_of(cell)) == cell }
