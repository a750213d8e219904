import ./beach { Shape }
import ./boundary { Boundary }
import ./current { Current }
import ./helpers/seas { build_castle, face_slope, fit_to, level_of, sea_up_to }
import ./spray

const deep = cell_at(60, 10)
const high = cell_at(60, 50)

test "a calm sea has water under oil, and every open cell is full" {
  sea = Sea(Beach(:strand))
  expect sea.wetness(deep) == 1.0 and sea.wetness(high) == 0.0
  for cell, is_open in sea.is_open {
    expect sea.units_in(cell) == if is_open { units_per_cell } else { 0 }
  }
}

test "a cell with no oil sends water in its place" {
  var sea = Sea(Beach(:strand))
  sea.pour(deep, high, 500, 200)
  expect sea.water.cells[high] == 500 and sea.oil.cells[high] == units_per_cell
}

test "nothing can be poured into the sand" {
  var sea = Sea(Beach(:strand))
  sea.pour(deep, cell_at(200, 20), 500, 500)
  expect sea.units_in(deep) == units_per_cell
}

test "the cells of sand follow the beach into a new shape" {
  var sea = Sea(Beach(:strand))
  beach = Beach(each(Shape.sandbar, Shape.island))
  fit_to(edit sea, beach)
  for column in 80..197 {
    expect F64(sea.floor_of(column)).is_near(beach.heights[column] - 1.4, 0.75)
  }
}

test "heaping all the sand at one end takes none from the glass" {
  var beach = Beach(:strand), sea = Sea(beach)
  finger = Vector { x: each(75.0, 140.0, 200.0), y: 60.0 }
  for _ in 0..400 {
    beach.pull_toward(finger)
    fit_to(edit sea, beach)
  }

  for cell, is_open in sea.is_open { expect not is_open or glass.holds(cell) }
}

test "moving the sand leaves each column with the water that it had" {
  var sea = Sea(Beach(:strand))
  before = sea.water.cells.chunks(rows).map(column => column.sum())
  fit_to(edit sea, Beach(:bank))
  expect sea.water.cells.chunks(rows).map(column => column.sum()) == before
  expect sea.wetness(cell_at(100, 4)) == 1.0
}

test "a level sea sheds no droplet, on any beach and wherever in a cell its surface lies" {
  set_time_limit(240s)
  is_open = Sea(Beach(each(Shape.all))).is_open
  level = sea_level + F64(each(0..5)) / 5.0
  var sea = sea_up_to(is_open, _ => level)
  var boundary = Boundary(sea), current = Current(is_open)
  for _ in 0..900 {
    current.advance(boundary.wetness, Vector { y: -0.005 })
    boundary.carry(edit sea, current)
    boundary.measure(sea)
    for kind in Kind.all { spray.bead_up(edit sea, boundary.wetness, kind) }
  }

  expect sea.water.droplets.is_empty() and sea.oil.droplets.is_empty()
}

data Wave { height: F64 = 0.0, steepness: F64 = 0.0 }

// Lets go of a hump of water six cells high by the bottle's shoulder, and measures the wave that it
// sends past column 138, near the strand's waterline.
fn wave_from_hump(is_open: List<Bool>) -> Wave {
  var sea = sea_up_to(is_open, x => sea_level + 6.0 * (-((x - 55.0) / 14.0).powi(2)).exp())
  var wave = Wave {}
  var boundary = Boundary(sea), current = Current(is_open)
  for _ in 0..560 {
    current.advance(boundary.wetness, Vector { y: -0.005 })
    boundary.carry(edit sea, current)
    boundary.measure(sea)
    wave.height = max(wave.height, level_of(sea.water.cells, sea, 138) - sea_level)
    wave.steepness = max(wave.steepness, face_slope(sea, 138))
  }

  wave
}

test "a wave is taller and steeper on the slope than the same wave in a bottle with no sand" {
  set_time_limit(120s)
  on_slope = wave_from_hump(Sea(Beach(:strand)).is_open)
  in_the_deep = wave_from_hump(List.filled_by(cell_count, cell => glass.holds(cell)))
  expect in_the_deep.height > 1.0 and in_the_deep.steepness > 0.02

  // Both are about half as much again.
  expect on_slope.height > 1.3 * in_the_deep.height
  expect on_slope.steepness > 1.3 * in_the_deep.steepness
}

test "a castle's columns are solid to its top and no further, until it's levelled" {
  var sea = Sea(Beach(:strand))
  var beach = build_castle(edit sea, 165)

  // Its top is at 40.3.
  for column in 161..=169 { expect sea.floor_of(column) == 41 }
  expect sea.floor_of(160) < 31 and sea.floor_of(170) < 34

  beach.level_all()
  fit_to(edit sea, beach)
  for column in 80..197 {
    expect F64(sea.floor_of(column)).is_near(beach.heights[column] - 1.4, 0.75)
  }
}
