// The beach as a bird meets it: which sand is covered, and what can be seen from where.
import ./beach { Beach }
import ./glass
import ./grid { Column, cell_at, columns, row_at, rows }
import ./sea { Sea }

// Heights are whole tenths of a cell here, so that a line of sight is exact.
pub type Tenths = Int where 0 <= it <= rows * 10

pub fn tenths(height: F64) -> Tenths { (height * 10.0).round().to_int_clamped(0, rows * 10) }

// A castle counts as its column's sand. The crest is the top of the column's water, or of its sand
// if it has none.
pub data Spot { sand: Tenths, crest: Tenths, is_covered: Bool, has_castle: Bool = false }
pub data Shore { spots: [Spot; columns] }

pub table Side | step: Int {
  left         | -1
  right        | 1
}

pub fn Side.opposite(self) -> Side {
  if self == :left { :right } else { :left }
}

// The near edge of some water, and how many columns away it is.
pub data Front { column: Column, distance: Int }

pub const sight_range = 60

// Water this close above the sand counts as covering it, even if there's oil between, since it
// would be over a bird's head.
const headroom = 5

// Any less sand than this is hidden by the glass's rim, so the glass counts as bare.
const thinnest_sand: Tenths = 7

// The rule that a survey has to follow, in the units themselves. Half and half counts as water.
pub spec fn has_water(sea: Sea, column: Column, row: Int) -> Bool {
  cell = column * rows + row
  0 <= row < rows and sea.water.cells[cell] > 0 and sea.water.cells[cell] >= sea.oil.cells[cell]
}

// Whether there's mostly water in any of the six cells from the sand's surface up.
spec fn is_under_water(sea: Sea, column: Column, sand: F64) -> Bool {
  any row in row_at(sand)..row_at(sand) + 6 { has_water(sea, column, row) }
}

// Whether a crest is the top of the highest water below `end_row`, or of the sand if there's none.
spec fn is_crest(crest: Tenths, sea: Sea, column: Column, sand: F64, end_row: Int) -> Bool {
  is_on_water = crest % 10 == 0 and has_water(sea, column, crest / 10 - 1)
  is_clear = every row in row_at(sand)..end_row {
    (row + 1) * 10 <= crest or not has_water(sea, column, row)
  }

  is_clear and (crest == tenths(sand) or (is_on_water and crest > row_at(sand) * 10))
}

spec fn Spot.describes(self, sea: Sea, column: Column, sand: F64) -> Bool {
  @sand == tenths(sand)
    and @is_covered == is_under_water(sea, column, sand)
    and is_crest(@crest, sea, column, sand, rows)
}

pub spec fn Shore.describes(self, sea: Sea, beach: Beach) -> Bool {
  every column, spot in @spots {
    spot.describes(sea, column, beach.top_of(column))
      and spot.has_castle == beach.has_castle(column)
  }
}

pub fn Shore.survey(sea: Sea, beach: Beach) -> Shore {
  claim result.describes(sea, beach)

  var spots = [Spot { sand: 0, crest: 0, is_covered: false }; columns]
  for column in 0..columns {
    spot = spot_at(sea, column, beach.top_of(column))
    spots[column] = Spot { ..spot, has_castle: beach.has_castle(column) }
  }

  Shore { spots }
}

fn spot_at(sea: Sea, column: Column, sand: F64) -> Spot {
  claim result.describes(sea, column, sand)

  var spot = Spot { sand: tenths(sand), crest: tenths(sand), is_covered: false }
  surface = row_at(sand)
  for row in surface..rows {
    invariant spot.is_covered
      == any below in surface..min(row, surface + 6) { has_water(sea, column, below) }

    if not sea.is_mostly_water(cell_at(column, row)) { continue }
    spot.crest = (row + 1) * 10
    if row <= surface + headroom { spot.is_covered = true }
  }

  spot
}

pub fn Shore.is_covered(self, column: Int) -> Bool {
  0 <= column < columns and @spots[column].is_covered
}

pub fn Shore.has_castle(self, column: Int) -> Bool {
  0 <= column < columns and @spots[column].has_castle
}

pub fn Shore.is_dry_around(self, column: Column, reach: Int) -> Bool {
  claim result
    == every other, spot in @spots { (other - column).abs() > reach or not spot.is_covered }

  every other in column - reach..=column + reach { not @is_covered(other) }
}

pub fn Shore.is_sandy_around(self, column: Column, reach: Int) -> Bool {
  every other in max(column - reach, 0)..min(column + reach + 1, columns) {
    @spots[other].sand >= tenths(glass.bottom_at(F64(other) + 0.5)) + thinnest_sand
  }
}

pub fn Shore.has_castle_near(self, column: Column, reach: Int) -> Bool {
  any other in max(column - reach, 0)..min(column + reach + 1, columns) { @spots[other].has_castle }
}

// Whether a bird could feed here, if it were dry.
pub fn Shore.is_fit_to_probe(self, column: Column, reach: Int) -> Bool {
  @is_sandy_around(column, reach) and not @has_castle_near(column, reach)
}

// The middle of each column that a castle stands on.
pub fn Shore.castle_places(self) -> List<F64> {
  var places = List<F64>()
  for column, spot in @spots {
    if spot.has_castle { places.push(F64(column) + 0.5) }
  }

  places
}

// The nearest column from `first` to `last` that has this many dry columns to its left and right.
pub fn Shore.nearest_dry(
  self,
  from: Column,
  left: Int,
  right: Int,
  first: Column,
  last: Column,
) -> Column? {
  var nearest: Column? = none, dry_run = 0
  for edge in first - left..=last + right {
    dry_run = if @is_covered(edge) { 0 } else { dry_run + 1 }
    if dry_run <= left + right { continue }
    middle = edge - right
    if nearest is some(best) and (best - from).abs() <= (middle - from).abs() { break }
    nearest = middle
  }

  nearest
}

pub fn Shore.highest_crest_near(self, column: Column) -> Tenths {
  var highest: Tenths = 0
  for spot in @spots[max(column - 12, 0)..min(column + 13, columns)] {
    highest = max(highest, spot.crest)
  }

  highest
}

// A castle's wall isn't a slope, or birds that were behind one would never go back over it.
pub fn Shore.downhill_from(self, column: Column) -> Side {
  var before = max(column - 4, 0), after = min(column + 4, columns - 1)
  if @spots[before].has_castle { before = column }
  if @spots[after].has_castle { after = column }
  if @spots[after].sand < @spots[before].sand { :right } else { :left }
}

// Whether the sand on a column rises above the straight line from an eye to a crest. The line's
// height there is an average of its two ends, in which the nearer end counts for more.
spec fn Shore.blocks(self, between: Column, from: Column, eye: Tenths, to: Column) -> Bool {
  (sand, crest) = (@spots[between].sand, @spots[to].crest)
  if from < between < to {
    sand * (to - from) > eye * (to - between) + crest * (between - from)
  } else if to < between < from {
    sand * (from - to) > eye * (between - to) + crest * (from - between)
  } else {
    false
  }
}

// Whether an eye above one column sees water on another, over all the sand that's between them.
pub fn Shore.shows_water(self, from: Column, eye: Tenths, to: Int) -> Bool {
  spec is_water_in_range = 0 <= to < columns and @spots[to].is_covered and -60 <= to - from <= 60
  claim if result { 0 <= to < columns and @spots[to].is_covered }
  claim result
    == (is_water_in_range and every between in 0..columns { not @blocks(between, from, eye, to) })

  // Nothing can hide the water that's right beside it.
  claim if @is_covered(to) and (to - from).abs() <= 1 { result }

  // A bird is never blind to a wave across low sand, and it never sees through a dune.
  claim if is_water_in_range and not result {
    any between in min(from, to) + 1..max(from, to) {
      @spots[between].sand > min(eye, @spots[to].crest)
    }
  }

  claim if result {
    every between in min(from, to) + 1..max(from, to) {
      @spots[between].sand <= max(eye, @spots[to].crest)
    }
  }

  if not @is_covered(to) { return false }
  distance = (to - from).abs()
  if distance > sight_range { return false }
  every between in min(from, to) + 1..max(from, to) {
    (@spots[between].sand - eye) * distance <= (@spots[to].crest - eye) * (between - from).abs()
  }
}

// The nearest water that an eye can see on one side. Water that's right under it is on both.
pub fn Shore.front_seen(self, from: Column, eye: Tenths, side: Side) -> Front? {
  claim if result is some(front) {
    @shows_water(from, eye, front.column)
      and front.distance >= 0
      and front.column == from + side.step * front.distance
  }

  claim every other in 0..columns {
    is_on_side = if side == :left { other <= from } else { other >= from }
    if is_on_side and @shows_water(from, eye, other) {
      result is some(front) and front.distance <= (other - from).abs()
    }
  }

  for distance in 0..=sight_range {
    column = from + side.step * distance
    if @shows_water(from, eye, column) { return Front { column, distance } }
  }

  none
}
