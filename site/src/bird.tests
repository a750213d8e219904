// What the tests in bird/ share, and the tests of settling on an island, which takes all of a bird.
import ./helpers/shores { flat_shore }
import ./shore { Spot }

const frame = 1.0 / 60.0
const bold = Temper { margin: 5, lead_time: 0.3, probe_time: 0.6 }
const timid = Temper { margin: 12, lead_time: 0.8, probe_time: 0.6 }
const wick = Temper { margin: 16, lead_time: 0.6, probe_time: 0.7 }

// How many columns there are between a bird and some water.
type Gap = Int where 1 <= it <= 80

fn bird_at(x: F64, temper: Temper) -> Bird { Bird { temper, position: Vector { x, y: 10.0 } } }

fn water_up_to(edge: Int) -> Shore { flat_shore(column => column <= edge) }
fn water_from(edge: Int) -> Shore { flat_shore(column => column >= edge) }

test "a timid bird on a small island doesn't dither between two shores, or fly forever" {
  var bird = bird_at(110.0, timid)
  shore = flat_shore(column => not 100 < column < 123)
  var turns_on_the_run = 0, frames_feeding = 0
  for _ in 0..1800 {
    before = copy bird
    bird.advance(shore, frame)
    is_still_running = before.activity == :running and bird.activity == :running
    if is_still_running and bird.facing != before.facing { turns_on_the_run += 1 }
    if bird.activity == :feeding { frames_feeding += 1 }
  }

  expect turns_on_the_run == 0 and frames_feeding > 300
}

// Dry sand in a calm sea, which may lie against the base. It rises from each shore at its own rate,
// in tenths of a cell a column.
type Width = Int where 12 <= it <= 70
type Rise = Int where 0 <= it <= 7
type Place = Int where 0 <= it <= 90
data Islet { width: Width, from_base: Place, left_rise: Rise = 0, right_rise: Rise = 0 }

fn Islet.shore(self) -> Shore {
  right_edge = 206 - @from_base
  left_edge = right_edge - @width - 1
  var shore = flat_shore(column => column <= left_edge or right_edge <= column < 206)
  for column in left_edge + 1..right_edge {
    sand = 120 + min(@left_rise * (column - left_edge), @right_rise * (right_edge - column))
    shore.spots[column] = Spot { sand, crest: sand, is_covered: false }
  }

  shore
}

// A bird that's caught in the sea has half a minute to settle, and is then watched for a minute.
fn expect_to_settle(margin: Margin, shore: Shore) -> Bird {
  var bird = bird_at(44.0, Temper { ..wick, margin }), frames_feeding = 0
  for _ in 0..30 * 60 { bird.advance(shore, frame) }
  for _ in 0..60 * 60 {
    before = copy bird
    bird.advance(shore, frame)
    expect bird.activity != :flying

    // It may be startled into a run, but only by water that a ridge was hiding until now.
    if bird.activity == :running and before.activity != :running {
      behind = bird.facing.opposite()
      expect bird.front(behind)?.column != before.front(behind)?.column
    }

    if bird.activity == :feeding { frames_feeding += 1 }
  }

  expect frames_feeding > 20 * 60
  bird
}

test "any bird settles on any calm stretch of 12 columns or more, and stays there and feeds" (
  margin: Margin,
  islet: Islet,
) {
  _ = expect_to_settle(margin, islet.shore())
}

test "the narrowest island that a bird uses has 11 columns, or 10 against the base" {
  margin: Margin = each(4, 30)
  (width, from_base) = each((11, 40), (10, 0))
  (first, end) = (206 - from_base - width, 206 - from_base)
  _ = expect_to_settle(margin, flat_shore(column => column < first or end <= column < 206))

  var bird = bird_at(44.0, Temper { ..wick, margin })
  narrower = flat_shore(column => column <= first or end <= column < 206)
  for _ in 0..30 * 60 {
    bird.advance(narrower, frame)
    expect bird.activity == :flying
  }
}

test "a bird doesn't take calm water for a wave as it tops a ridge" {
  _ = expect_to_settle(5, Islet { width: 17, from_base: 5, left_rise: 2, right_rise: 7 }.shore())
}

test "a bird isn't kept from feeding by calm water that comes into view at a brow" {
  _ = expect_to_settle(25, Islet { width: 35, from_base: 0, left_rise: 4, right_rise: 2 }.shore())
}

test "on a small island, a bird flees a wave at once, and is up before it's caught" {
  (margin, side) = (each(4, 12, 20), each(Side.left, Side.right))
  var bird = expect_to_settle(margin, flat_shore(column => (column - 150).abs() > 6)), step = 0
  while bird.activity != :flying {
    shore = flat_shore(column => not -6 <= (column - 150) * side.step <= 5 - step / 8)
    expect not shore.is_covered(bird.column())
    bird.advance(shore, 1.0 / 120.0)
    step += 1
    expect step < 24 or bird.activity is :running | :flying
  }
}
