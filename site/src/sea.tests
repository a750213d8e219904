import ./beach { Shape }

const deep = cell_at(60, 10)
const high = cell_at(60, 50)

test "a calm sea has water under oil, and every open cell is full" {
  sea = Sea(Beach(:strand))
  expect sea.wetness(deep) == 1.0 and sea.wetness(high) == 0.0
  for cell, is_open in sea.is_open {
    expect sea.units_in(cell) == if is_open { units_per_cell } else { 0 }
  }
}

test "a cell with no oil sends water in its place" {
  var sea = Sea(Beach(:strand))
  sea.pour(deep, high, 500, 200)
  expect sea.water.cells[high] == 500 and sea.oil.cells[high] == units_per_cell
}

test "nothing can be poured into the sand" {
  var sea = Sea(Beach(:strand))
  sea.pour(deep, cell_at(200, 20), 500, 500)
  expect sea.units_in(deep) == units_per_cell
}

test "the cells of sand follow the beach into a new shape" {
  var sea = Sea(Beach(:strand))
  beach = Beach(each(Shape.sandbar, Shape.island))
  while sea.follow(beach) {}
  for column in 80..197 {
    expect F64(sea.floor_of(column)).is_near(beach.heights[column] - 1.4, 0.75)
  }
}

test "heaping all the sand at one end takes none from the glass" {
  var beach = Beach(:strand), sea = Sea(beach)
  finger = Vector { x: each(75.0, 140.0, 200.0), y: 60.0 }
  for _ in 0..400 {
    beach.pull_toward(finger)
    while sea.follow(beach) {}
  }

  for cell, is_open in sea.is_open { expect not is_open or glass.holds(cell) }
}

test "moving the sand leaves each column with the water that it had" {
  var sea = Sea(Beach(:strand))
  before = sea.water.cells.chunks(rows).map(column => column.sum())
  while sea.follow(Beach(:bank)) {}
  expect sea.water.cells.chunks(rows).map(column => column.sum()) == before
  expect sea.wetness(cell_at(100, 4)) == 1.0
}
