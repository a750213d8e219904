import ./helpers/seas { build_castle }
import ./helpers/shores { flat_shore, with_castle, with_dune }
import ./vector { Vector }

const eye = 130

test "a calm sea covers the sand that's below its level, and no more" {
  shore = Shore.survey(Sea(Beach(:strand)), Beach(:strand))
  for spot in shore.spots[2..206] {
    expect spot.is_covered == (spot.sand < 270) or spot.sand == 270
    expect spot.crest == max(spot.sand, 270)
  }
}

// A calm sea, with some of its deep water traded for the oil in one cell above the dry beach.
fn survey_with(units: Int, column: Column, rows_up: Int) -> Shore {
  beach = Beach(:strand)
  var sea = Sea(beach)
  sea.pour(cell_at(60, 10), cell_at(column, row_at(beach.heights[column]) + rows_up), 0, units)
  Shore.survey(sea, beach)
}

test "a cell that's half water covers the sand, if it's one of the six from the surface up" {
  (column, rows_up) = (each(165, 180, 203), each(0..8))
  expect survey_with(5000, column, rows_up).is_covered(column) == (rows_up < 6)
  expect not survey_with(4999, column, rows_up).is_covered(column)
}

test "the survey and the picture agree on which cells are water" (water: u16, oil: u16) {
  var sea = Sea(Beach(:strand))
  (deep, high, cell) = (cell_at(60, 10), cell_at(60, 50), cell_at(61, 50))
  sea.condense(:oil, [cell], Vector {})
  sea.pour(deep, cell, Int(water) % 10_001, Int(water) % 10_001)
  sea.pour(high, cell, Int(oil) % 10_001, 0)
  expect sea.is_mostly_water(cell) == (sea.wetness(cell) >= 0.5)
}

test "the nearest water on each side is seen, whichever is nearer" {
  shore = flat_shore(column => column <= 100 or column >= 140)
  expect shore.front_seen(110, eye, :left) == Front { column: 100, distance: 10 }
  expect shore.front_seen(110, eye, :right) == Front { column: 140, distance: 30 }
  expect shore.front_seen(135, eye, :left) == Front { column: 100, distance: 35 }
  expect shore.front_seen(135, eye, :right) == Front { column: 140, distance: 5 }
}

test "water that's too far off isn't seen" {
  shore = flat_shore(column => column <= 100)
  expect shore.front_seen(160, eye, :left) is not none and shore.front_seen(161, eye, :left) is none
}

test "a dune hides low water, but not a wave that towers over it" {
  var shore = with_dune(flat_shore(column => column <= 100), 105)
  expect shore.front_seen(110, eye, :left) is none

  // The line from the eye over the dune rises 6 tenths a column, so it's at 220 by column 95.
  shore.spots[95].crest = 219
  expect shore.front_seen(110, eye, :left) is none
  shore.spots[95].crest = 220
  expect shore.front_seen(110, eye, :left)?.column == 95
}

test "a dune on the right hides just what one on the left does" {
  var shore = with_dune(flat_shore(column => column >= 120), 115)
  expect shore.front_seen(110, eye, :right) is none
  shore.spots[125].crest = 219
  expect shore.front_seen(110, eye, :right) is none
  shore.spots[125].crest = 220
  expect shore.front_seen(110, eye, :right) == Front { column: 125, distance: 15 }
}

test "on the island, an eye on either slope sees the water's edge at the foot of that slope" {
  beach = Beach(:island)
  shore = Shore.survey(Sea(beach), beach)
  first_dry = (shore.spots[42..].find_where(spot => not spot.is_covered) else panic("no sand")) + 42
  last_dry = shore.spots[..200].find_last_where(spot => not spot.is_covered) else panic("no sand")
  (left, right) = (first_dry + 12, last_dry - 12)
  expect shore.front_seen(left, shore.spots[left].sand + 40, :left)?.column == first_dry - 1
  expect shore.front_seen(right, shore.spots[right].sand + 40, :right)?.column == last_dry + 1

  // The top of the island is between each eye and the other shore.
  expect not shore.shows_water(left, shore.spots[left].sand + 40, last_dry + 1)
  expect not shore.shows_water(right, shore.spots[right].sand + 40, first_dry - 1)
}

test "the nearest dry sand has room on both sides" {
  shore = flat_shore(column => column <= 100 or 108 <= column <= 120)
  expect shore.nearest_dry(90, 3, 3, 42, 200) == 104
  expect shore.nearest_dry(90, 4, 4, 42, 200) == 125
  expect shore.nearest_dry(90, 4, 2, 42, 200) == 105
  expect shore.nearest_dry(150, 4, 4, 42, 200) == 150
  expect flat_shore(_ => true).nearest_dry(90, 4, 4, 42, 200) is none
}

test "a castle hides the sea from an eye behind it, but not from one on top" {
  var sea = Sea(Beach(:strand))
  open = Shore.survey(sea, Beach(:strand))
  expect open.front_seen(174, open.spots[174].sand + 40, :left)?.column == 147

  beach = build_castle(edit sea, 165)
  shore = Shore.survey(sea, beach)
  expect shore.front_seen(174, shore.spots[174].sand + 40, :left) is none
  expect shore.spots[161].sand == 403 and shore.front_seen(161, 443, :left) is not none
}

test "the way downhill from behind a castle is back over it" {
  var slope = flat_shore(_ => false)
  for column, edit spot in slope.spots { spot.sand = column / 2 }
  expect with_castle(slope, 150).downhill_from(each(142, 158)) == :left
}
