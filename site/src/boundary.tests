import ./beach { Beach }
import ./grid { cell_at, rows }
import ./helpers/seas { level_of }
import ./vector { Vector }

fn sea_after(steps: Int, gravity: Vector) -> Sea {
  var sea = Sea(Beach(:strand))
  var boundary = Boundary(sea), current = Current(sea.is_open)
  for _ in 0..steps {
    current.advance(boundary.wetness, gravity)
    boundary.carry(edit sea, current)
    boundary.measure(sea)
  }

  sea
}

test "a level sea stays where it is" {
  sea = sea_after(100, Vector { y: -0.005 })
  for column in 10..140 {
    expect level_of(sea.water.cells, sea, column).is_near(27.0, 0.05)
  }
}

test "a tipped sea climbs the beach, stays sharp, and leaves no cell short" {
  sea = sea_after(300, Vector { x: 0.001, y: -0.005 })
  expect level_of(sea.water.cells, sea, 30) < 24.0 and level_of(sea.water.cells, sea, 140) > 30.0
  expect List.filled_by(rows, row => sea.wetness(cell_at(80, row))).count(wet => 0.05 < wet < 0.95)
    <= 4
  for cell, is_open in sea.is_open {
    expect not is_open or (sea.units_in(cell) - units_per_cell).abs() < 300
  }
}
