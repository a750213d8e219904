import ./beach { Beach, Shape }
import ./helpers/seas { build_castle, sea_up_to }
import ./helpers/shores { flat_shore }

// The sea is on the left of a castle at column 165, and a pool stands this high on its right.
fn with_pool(level: F64) -> (Sea, Beach) {
  var sea = Sea(Beach(:strand))
  beach = build_castle(edit sea, 165)
  (sea_up_to(sea.is_open, x => if x < 165.0 { 27.0 } else { level }), beach)
}

fn width_of_pool(sea: Sea, beach: Beach) -> Int {
  Shore.survey(sea, beach).spots[170..].count(spot => spot.is_covered)
}

test "a puddle that's nine columns wide is in the sea within two seconds, and a wider one stays" {
  (level, width) = each((37.0, 9), (38.0, 12))
  (before, beach) = with_pool(level)
  expect width_of_pool(before, beach) == width
  var sea = copy before
  for _ in 0..60 { drain(edit sea, Shore.survey(sea, beach)) }
  expect width_of_pool(sea, beach) == if width == 9 { 0 } else { 12 }
  expect (sea == before) == (width == 12)
  expect sea.water.cells[155 * rows..170 * rows] == before.water.cells[155 * rows..170 * rows]
  expect every cell, is_open in sea.is_open { not is_open or sea.units_in(cell) == units_per_cell }
}

test "nothing drains from a new sea, on any beach" {
  beach = Beach(each(Shape.all))
  var sea = Sea(beach)
  drain(edit sea, Shore.survey(sea, beach))
  expect sea == Sea(beach)
}

test "water that's left on a slope is left to run back by itself" {
  beach = Beach(:strand)
  before = sea_up_to(Sea(beach).is_open, x => if 170.0 < x < 175.0 { 38.0 } else { 27.0 })
  var sea = copy before
  drain(edit sea, Shore.survey(sea, beach))
  expect sea == before and width_of_pool(sea, beach) == 5
}

test "ten columns of water are open water, and nine aren't" {
  width = each(9, 10)
  expect open_water(flat_shore(column => 150 <= column < 150 + width)).size == width / 10 * 10
}

test "a droplet that has melted behind a castle drains too, though it covers no sand" {
  (dry_sea, beach) = with_pool(0.0)
  var sea = copy dry_sea
  sea.pour(cell_at(60, 10), cell_at(170, 35), 0, 2000)
  drain(edit sea, Shore.survey(sea, beach))
  expect sea.water.cells[170 * rows..].sum() == 0
}

test "a hollow is a lagoon only if the base holds it in, with the sand there below the sea's level" {
  (at_base, is_lagoon) = each((26, true), (27, false))

  // There's a dune at column 150, and a hollow on each side of a ridge at 170.
  floors: List<Row> = List.filled_by(columns, column => match column {
    150 => 45
    170 => 40
    203..=207 => 50
    else => at_base
  })

  expect is_in_hollow(160, floors) and not is_in_lagoon(160, floors)
  expect is_in_hollow(190, floors) and is_in_lagoon(190, floors) == is_lagoon
}
