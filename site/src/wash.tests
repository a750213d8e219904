import ./grid { cell_count, rows }
import ./helpers/seas { build_castle }
import ./vector { Vector }

// Its walls are at columns 161 and 169, with their feet in rows 31 and 34. Row 40 has its top.
fn sea_with_castle() -> (Beach, Sea) {
  var sea = Sea(Beach(:strand))
  beach = build_castle(edit sea, 165)
  (beach, sea)
}

// The oil streams over the castle, in proportion to the push.
fn stirred(sea: Sea, push: F64) -> Current {
  var current = Current(sea.is_open)
  layers = List.filled_by(cell_count, cell => if cell % rows < 46 { 1.0 } else { 0.0 })
  for _ in 0..10 { current.advance(layers, Vector { x: push }) }
  current
}

fn blows_from(units: Int, column: Int, row: Int, push: F64) -> List<Blow> {
  (beach, dry_sea) = sea_with_castle()
  var sea = dry_sea
  cell = cell_at(column, row)
  sea.pour(cell_at(60, 10), cell, 0, units - sea.water.cells[cell])
  blows_on(beach.castles[0], beach, sea, stirred(sea, push))
}

test "moving water strikes a castle from a cell that's against its wall or on its top" {
  (column, row, struck, inward) = each((160, 39, 161, 1), (170, 40, 169, -1), (164, 41, 164, 0))
  [blow] = blows_from(5000, column, row, 0.01) else panic("there should be one blow")
  expect blow.column == struck and blow.inward == inward

  // It has to be half water, and to be moving.
  expect blows_from(4999, column, row, 0.01).is_empty()
  expect blows_from(10_000, column, row, 0.0).is_empty()
}

test "water that's a cell away, or only meets a corner, doesn't touch a castle" {
  (column, row) = each((159, 39), (171, 40), (164, 42), (160, 41), (170, 33))
  expect blows_from(10_000, column, row, 0.01).is_empty()
}

test "water counts as moving from 3 cells a second, and twice as fast wears four times as much" {
  (_, sea) = sea_with_castle()
  speed = stirred(sea, 0.001).velocity_at(center_of(cell_at(164, 41))).length() * 120.0
  [too_slow, slow, fast, faster] = [2.9, 3.1, 12.0, 24.0].map(
    wanted => blows_from(10_000, 164, 41, 0.001 * wanted / speed)
  ) else panic("there are four")
  expect too_slow.is_empty() and slow.size == 1
  expect (faster[0].grains - 4 * fast[0].grains).abs() <= 4
}

test "a droplet against a wall doesn't wear it" {
  (beach, dry_sea) = sea_with_castle()
  var sea = dry_sea
  sea.condense(:water, [cell_at(60, 10)], center_of(cell_at(160, 39)))
  expect blows_on(beach.castles[0], beach, sea, stirred(sea, 0.01)).is_empty()
}
