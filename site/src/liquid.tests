fn puddle() -> Liquid {
  Liquid(List.filled_by(cell_count, cell => if cell < 2 { 100 } else { 0 }))
}

test "a cell can't give more than it has, in either direction" {
  var water = puddle()
  water.pour(0, 2, 130)
  expect water.cells[..3] == [0, 100, 100]
  water.pour(0, 1, -250)
  expect water.cells[..3] == [100, 0, 100]
}

test "a droplet carries its units from one cell to another" {
  var water = puddle()
  water.shed([1, 2, 1], Vector {})
  expect water.units_in_cells() == 100 and water.units_in_droplets() == 100
  water.rejoin(0, 2)
  expect water.cells[..3] == [100, 0, 100] and water.droplets.is_empty()
}

test "an empty cell sheds no droplet" {
  var water = puddle()
  water.shed([2], Vector {})
  expect water.droplets.is_empty()
}

test "a droplet is drawn as large as the cells that it would fill" {
  expect Droplet { units: 31_416, position: Vector {} }.radius().is_near(1.0, 0.001)
}
