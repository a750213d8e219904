import random
import ./beach { Beach, Shape }
import ./castle
import ./helpers/seas { fit_to, level_of, sea_beside, sea_up_to }
import ./liquid { units_per_cell }
import ./vector { Vector }

fn water_in(cells: [Int], first: Int, end: Int) -> Int { cells[first * rows..end * rows].sum() }

test "a new sea is already at rest, on every beach" {
  sea = Sea(Beach(each(Shape.all)))
  resting = resting_water(sea)
  expect every cell in 0..cell_count { (resting[cell] - sea.water.cells[cell]).abs() <= 1 }
}

test "water that's heaped on one side of a sandbar comes to one level, with its droplets" {
  var sea = sea_up_to(sea_beside(Beach(:sandbar)).is_open, x => if x < 88.0 { 45.0 } else { 12.0 })
  sea.condense(:water, [cell_at(60, 30), cell_at(60, 31)], Vector { x: 190.0, y: 55.0 })
  resting = resting_water(sea)
  expect resting.sum() == sea.water.sealed
  expect level_of(resting, sea, 60).is_near(level_of(resting, sea, 120), 0.001)
}

test "a pool behind the island keeps its own water, and a dry hollow there stays dry" {
  level = each(0.0, 15.0, 33.0)
  sea = sea_up_to(sea_beside(Beach(:island)).is_open, x => if x < 132.0 { 25.0 } else { level })
  resting = resting_water(sea)
  expect water_in(resting, 120, columns) == water_in(sea.water.cells, 120, columns)
  expect level_of(resting, sea, 60).is_near(25.0, 0.001)
}

test "water that's heaped above the island spills over it, from either side" {
  (full, other) = each((60, 195), (195, 60))
  sea = sea_up_to(sea_beside(Beach(:island)).is_open, x => if (x < 132.0) == (full < 132) {
    42.0
  } else {
    0.0
  })

  resting = resting_water(sea)
  expect sea.floor_of(132) == 36 and level_of(resting, sea, full).is_near(35.0, 0.001)
  expect level_of(resting, sea, other) < 34.0 and resting.sum() == sea.water.sealed
}

test "a pool behind a castle stands no higher than its wall" {
  var beach = Beach(:strand)
  beach.build(165)
  sea = sea_up_to(sea_beside(beach).is_open, x => if x < 165.0 { 27.0 } else { 50.0 })
  expect 39.0 < level_of(resting_water(sea), sea, 172) < beach.top_of(169)
}

test "on any beach, resting water is all there, lies under the oil, and has no slope" (seed: u16) {
  var rng = random.new(seed), beach = Beach(Shape.all[rng.below(4)])
  for _ in 0..rng.below(5) {
    finger = Vector { x: 42.0 + 164.0 * rng.float(), y: 47.0 * rng.float() }
    for _ in 0..40 { beach.pull_toward(finger) }
  }

  for _ in 0..rng.below(3) {
    middle = 70 + rng.below(125)
    if castle.top_for(middle, beach.heights) < 47.0
        and beach.castles.all(other => (other.middle - middle).abs() > 8) {
      beach.build(middle)
    }
  }

  levels = List.filled_by(13, _ => 50.0 * rng.float())
  sea = sea_up_to(sea_beside(beach).is_open, x => levels[column_at(x) / 16])
  resting = resting_water(sea)
  expect resting.sum() == sea.water.sealed
  for cell, is_open in sea.is_open {
    expect 0 <= resting[cell] <= if is_open { units_per_cell } else { 0 }
    if not is_open { continue }
    expect resting[cell + 1] <= resting[cell]

    // Two pools meet only at a ridge, in the faint edge that's over the top of each.
    if sea.is_open[cell + rows] and max(resting[cell], resting[cell + rows]) > 500 {
      expect (resting[cell] - resting[cell + rows]).abs() <= 1
    }
  }
}

test "a dune holds back a sea that's four cells lower, or five with castles about" (seed: u16) {
  var rng = random.new(seed), beach = Beach(:island)
  for _ in 0..rng.below(4) {
    finger = Vector { x: 42.0 + 164.0 * rng.float(), y: 40.0 * rng.float() }
    for _ in 0..20 { beach.pull_toward(finger) }
  }

  for middle in [175, 184, 193][..rng.below(4)] {
    if castle.top_for(middle, beach.heights) < 47.0 { beach.build(middle) }
  }

  var brow = 60
  for column in 60..170 {
    if beach.heights[column] > beach.heights[brow] { brow = column }
  }

  level = beach.heights[brow] - if beach.castles.is_empty() { 4.0 } else { 5.0 }

  // The solid cells are those that the bottle was sealed with.
  var sealed = Sea(Beach(:strand))
  fit_to(edit sealed, beach)
  sea = sea_up_to(sealed.is_open, x => if x < F64(brow) { level } else { -10.0 })

  // A dune's flat top may have the faint edge of the sea on it.
  expect resting_water(sea)[brow * rows..].all(units => units < units_per_cell / 10)
}
