import ./beach { Beach }
import ./grid { cell_at, cell_under }
import ./helpers { expect_no_dithering, flat_shore, with_castle, with_dune }
import ./sea { Sea }
import ./shore { Spot }

const frame = 1.0 / 60.0
const bold = Temper { margin: 5, lead_time: 0.3, probe_time: 0.6 }
const timid = Temper { margin: 12, lead_time: 0.8, probe_time: 0.6 }
const wick = Temper { margin: 16, lead_time: 0.6, probe_time: 0.7 }

fn bird_at(x: F64, temper: Temper) -> Bird { Bird { temper, position: Vector { x, y: 10.0 } } }

fn water_up_to(edge: Int) -> Shore { flat_shore(column => column <= edge) }
fn water_from(edge: Int) -> Shore { flat_shore(column => column >= edge) }

// A wave comes in at 20 columns a second, from 50 columns away. Returns how near it gets before the
// bird runs.
fn distance_at_alarm(temper: Temper, side: Side) -> Int {
  var bird = bird_at(if side == :left { 150.0 } else { 93.99 }, temper)
  for tick in 0..300 {
    shore = if side == :left { water_up_to(100 + tick / 3) } else { water_from(143 - tick / 3) }
    bird.advance(shore, frame)
    if bird.activity == :running {
      return bird.front(side)?.distance else panic("it ran from nothing")
    }
  }

  panic("the bird never ran")
}

test "each bird judges a wave for itself, by its margin and the wave's speed" {
  side = each(Side.left, Side.right)

  // That's 5 + 0.3 × 20 columns for one, and 12 + 0.8 × 20 for the other.
  expect 10 <= distance_at_alarm(bold, side) <= 11
  expect 26 <= distance_at_alarm(timid, side) <= 28
}

test "a bird dares go nearer to a wave that's going out, and wants more room once it's running" {
  watcher = bird_at(120.5, timid).looking(water_up_to(100), frame)
  expect watcher.alarm_distance(:left) == 12

  // That's 0.8 × 5 columns nearer, but it never gives up more than half of its margin.
  expect Bird { ..watcher, left: Lookout { ..watcher.left, speed: -5.0 } }.alarm_distance(:left)
    == 8
  expect Bird { ..watcher, left: Lookout { ..watcher.left, speed: -50.0 } }.alarm_distance(:left)
    == 6
  expect Bird { ..watcher, activity: :running, facing: :right }.alarm_distance(:left) == 16
}

test "a bird lets the water come closer when there's little sand left" {
  // With 60 columns left it wants its whole margin of 12, and with 16 it makes do with half of
  // them.
  expect bird_at(195.0, timid).looking(water_up_to(141), frame).alarm_distance(:left) == 12
  expect bird_at(195.0, timid).looking(water_up_to(185), frame).alarm_distance(:left) == 8
  expect bird_at(48.0, timid).looking(water_from(102), frame).alarm_distance(:right) == 12
  expect bird_at(48.0, timid).looking(water_from(58), frame).alarm_distance(:right) == 8
}

test "a bird outruns a wave, and keeps its feet dry" {
  var bird = bird_at(120.0, bold)
  for tick in 0..200 {
    bird.advance(water_up_to(100 + tick / 3), frame)
    expect bird.activity != :flying and bird.column() > 100 + tick / 3
  }
}

test "a bird chases a wave as it goes out, and feeds where it was" {
  var bird = bird_at(160.0, bold)
  var seen = Set<Activity>()
  for tick in 0..300 {
    bird.advance(water_up_to(max(150 - tick / 5, 110)), frame)
    seen.add(bird.activity)
  }

  expect seen.has(:chasing) and seen.has(:feeding) and not seen.has(:running)
  expect 115 < bird.column() <= 123
}

test "a bird doesn't run from water that a dune hides" {
  var hidden = bird_at(110.5, timid), exposed = bird_at(110.5, timid)
  hidden.advance(with_dune(water_up_to(100), 105), frame)
  exposed.advance(water_up_to(100), frame)
  expect hidden.activity == :watching and exposed.activity == :running
}

test "a bird's eye is four cells up, so it sees over a ridge that's below its line of sight" {
  // The line falls from 140 tenths to the water's 120, so it's at 130 half way.
  var shore = water_up_to(100)
  shore.spots[105].sand = 130
  expect bird_at(110.5, timid).looking(shore, frame).front(:left)?.column == 100

  // The lines to the next two columns pass the ridge at 130.9 and 131.7.
  shore.spots[105].sand = 131
  expect bird_at(110.5, timid).looking(shore, frame).front(:left)?.column == 98
}

test "a bird runs to the left from a wave on its right" {
  var bird = bird_at(110.5, bold)
  bird.advance(flat_shore(column => column >= 114), frame)
  expect bird.activity == :running and bird.position.x < 110.5
}

test "a bird flies when the glass or more water is at its back" {
  var cornered = bird_at(rightmost, bold), hemmed_in = bird_at(110.5, bold)
  cornered.advance(water_up_to(198), frame)
  hemmed_in.advance(flat_shore(column => column <= 108 or column >= 113), frame)
  expect cornered.activity == :flying and hemmed_in.activity == :flying
}

test "a bird stops feeding when water comes within its reach unseen, but it doesn't run" {
  var bird = Bird { ..bird_at(110.5, bold), activity: :feeding }
  edge = each(106, 107)
  bird.advance(with_dune(water_up_to(edge), 108), frame)
  expect bird.front(:left) is none
    and bird.activity == if edge == 106 { :feeding } else { :watching }
}

test "a bird feeds only with sand all the way under it, and crosses bare glass to chase a wave" {
  var shore = water_up_to(100), bird = bird_at(150.0, bold), places = List<Int>()

  // The glass is at 20 tenths.
  for column, edit spot in shore.spots {
    spot.sand = if 125 <= column < 145 { 26 } else { 27 }
  }

  for _ in 0..600 {
    bird.advance(shore, frame)
    if bird.activity == :feeding { places.push(bird.column()) }
  }

  expect places.any(column => column < 122) and not places.any(column => 122 <= column < 148)
}

test "a bird takes off when the lip of a wave is over its head, though its feet are dry" {
  beach = Beach(:strand)
  feet = Vector { x: 180.5, y: beach.heights[180] }
  var sea = Sea(beach), bird = Bird { temper: bold, position: feet, activity: :feeding }
  sea.pour(cell_at(60, 10), cell_under(feet + Vector { y: each(eye_height, 5.0) }), 0, 10_000)
  bird.advance(Shore.survey(sea, beach), frame)
  expect bird.activity == :flying
}

test "a bird that's caught flies to dry sand and lands" {
  var bird = bird_at(110.0, bold)
  shore = water_up_to(140)
  for _ in 0..40 { bird.advance(shore, frame) }
  expect bird.activity == :flying and bird.position.y > 15.0
  for _ in 0..200 { bird.advance(shore, frame) }
  expect bird.activity != :flying and bird.column() > 145 and bird.position.y == 10.0
}

test "with no sand to stand on, a bird stays in the air and inside the glass" {
  var bird = bird_at(190.0, timid)
  shore = flat_shore(_ => true)
  for _ in 0..900 {
    bird.advance(shore, frame)
    expect bird.activity == :flying and leftmost <= bird.position.x <= rightmost
  }
}

test "over a sea that nearly fills the bottle, a bird's wings stay under the glass" {
  var bird = bird_at(190.0, timid), shore = flat_shore(_ => true)
  for edit spot in shore.spots { spot.crest = 640 }
  for _ in 0..600 {
    bird.advance(shore, frame)

    // A raised wing is under seven cells above the feet.
    expect bird.position.y + 7.0 <= glass.top_at(bird.position.x)
  }

  expect bird.position.y > 55.0
}

test "a timid bird on a small island doesn't dither between two shores, or fly forever" {
  var bird = bird_at(110.0, timid)
  shore = flat_shore(column => not 100 < column < 123)
  var turns_on_the_run = 0, frames_feeding = 0
  for _ in 0..1800 {
    before = copy bird
    bird.advance(shore, frame)
    is_still_running = before.activity == :running and bird.activity == :running
    if is_still_running and bird.facing != before.facing { turns_on_the_run += 1 }
    if bird.activity == :feeding { frames_feeding += 1 }
  }

  expect turns_on_the_run == 0 and frames_feeding > 300
}

// Speeds are in columns a second, toward the bird. An edge wobbles by a few columns as it moves.
type Gap = Int where 1 <= it <= 80
type Speed = Int where -10 <= it <= 25
type Wobble = Int where 0 <= it <= 3
type Slope = Int where -7 <= it <= 7
data Wave { gap: Gap, speed: Speed, wobble: Wobble }

fn Wave.gap_at(self, step: Int) -> Int { @gap - @speed * step / 120 + @wobble * (step / 4 % 2) }

fn steps_between(margin: Margin, left: Wave, right: Wave, slope: Slope) -> List<Bird> {
  var bird = bird_at(120.5, Temper { ..bold, margin }), steps = List<Bird>()
  for step in 0..360 {
    var shore = flat_shore(column => not -left.gap_at(step) < column - 120 < right.gap_at(step))
    for column, edit spot in shore.spots {
      rise = slope * min((column - 120).abs(), 10)
      spot = Spot { ..spot, sand: spot.sand + rise, crest: spot.crest + rise }
    }

    bird.advance(shore, 1.0 / 120.0)
    steps.push(bird)
  }

  steps
}

test "no bird dithers, whatever waves come at it, on a ridge or in a hollow" (
  margin: Margin,
  left: Wave,
  right: Wave,
  slope: Slope,
) {
  expect_no_dithering(steps_between(margin, left, right, slope))
}

test "a bird doesn't dither when it stops running from one wave just as it meets another" {
  (left, right) = (Wave { gap: 24, speed: 8, wobble: 3 }, Wave { gap: 39, speed: 23, wobble: 2 })
  expect_no_dithering(steps_between(7, left, right, 6))
}

// A bird is held at column 140, and a wave comes at it from 70 columns off. On its other side there
// may be a pool, six columns wide. Returns how far off the wave is when the bird first flees.
fn gap_at_alarm(temper: Temper, side: Side, speed: Int, pool_gap: Int?) -> Int {
  var bird = bird_at(140.5, temper), step = 0
  loop {
    gap = 70 - speed * step / 120
    shore = flat_shore(column => {
      ahead = (column - 140) * side.step
      ahead >= gap or (pool_gap is some(behind) and behind <= -ahead < behind + 6)
    })

    bird = bird.looking(shore, 1.0 / 120.0)
    if bird.choose(shore) is :running | :flying { return gap }
    step += 1
  }
}

test "a still pool behind Wick doesn't keep it from seeing a wave" {
  expect gap_at_alarm(wick, :left, 15, none) == 26
  expect gap_at_alarm(wick, :left, 15, 18) == 26
}

type Approach = Int where 3 <= it <= 40

test "water on the other side never makes a bird flee a wave any later" (
  margin: Margin,
  side: Side,
  speed: Approach,
  pool_gap: Gap,
) {
  temper = Temper { ..wick, margin }
  (alone, with_pool) =
    (gap_at_alarm(temper, side, speed, none), gap_at_alarm(temper, side, speed, pool_gap))

  // A pool that's within the margin may alarm the bird by itself.
  expect if pool_gap > margin { with_pool == alone } else { with_pool >= alone }
}

test "a bird flies when waves close in from both sides, and runs if a dune hides one of them" {
  hidden: Side? = each(none, Side.left, Side.right)
  var bird = bird_at(140.5, wick), step = 0
  while bird.activity is not :running | :flying {
    var shore = flat_shore(column => (column - 140).abs() >= 50 - step / 8)
    if hidden is some(side) { shore = with_dune(shore, 140 + side.step * 8) }
    bird.position.x = 140.5
    bird.advance(shore, 1.0 / 120.0)
    step += 1
  }

  if hidden is some(side) {
    expect bird.front(side) is none and bird.front(side.opposite())?.distance == 26
    expect bird.activity == :running and bird.facing == side
  } else {
    expect bird.front(:left)?.distance == 26 and bird.front(:right)?.distance == 26
    expect bird.activity == :flying
  }
}

test "a bird runs from the front that alarms it, even toward water that's nearer" {
  var bird = Bird { ..bird_at(140.5, wick), left: Lookout { speed: 20.0 } }
  for _ in 0..2 {
    bird.advance(flat_shore(column => column <= 116 or column >= 158), frame)
  }

  expect bird.activity == :running and bird.position.x > 141.0
}

// Dry sand in a calm sea, which may lie against the base. It rises from each shore at its own rate,
// in tenths of a cell a column.
type Width = Int where 12 <= it <= 70
type Rise = Int where 0 <= it <= 7
type Place = Int where 0 <= it <= 90
data Islet { width: Width, from_base: Place, left_rise: Rise = 0, right_rise: Rise = 0 }

fn Islet.shore(self) -> Shore {
  right_edge = 206 - @from_base
  left_edge = right_edge - @width - 1
  var shore = flat_shore(column => column <= left_edge or right_edge <= column < 206)
  for column in left_edge + 1..right_edge {
    sand = 120 + min(@left_rise * (column - left_edge), @right_rise * (right_edge - column))
    shore.spots[column] = Spot { sand, crest: sand, is_covered: false }
  }

  shore
}

// A bird that's caught in the sea has half a minute to settle, and is then watched for a minute.
fn expect_to_settle(margin: Margin, shore: Shore) -> Bird {
  var bird = bird_at(44.0, Temper { ..wick, margin }), frames_feeding = 0
  for _ in 0..30 * 60 { bird.advance(shore, frame) }
  for _ in 0..60 * 60 {
    before = copy bird
    bird.advance(shore, frame)
    expect bird.activity != :flying

    // It may be startled into a run, but only by water that a ridge was hiding until now.
    if bird.activity == :running and before.activity != :running {
      behind = bird.facing.opposite()
      expect bird.front(behind)?.column != before.front(behind)?.column
    }

    if bird.activity == :feeding { frames_feeding += 1 }
  }

  expect frames_feeding > 20 * 60
  bird
}

test "any bird settles on any calm stretch of 12 columns or more, and stays there and feeds" (
  margin: Margin,
  islet: Islet,
) {
  _ = expect_to_settle(margin, islet.shore())
}

test "the narrowest island that a bird uses has 11 columns, or 10 against the base" {
  margin: Margin = each(4, 30)
  (width, from_base) = each((11, 40), (10, 0))
  (first, end) = (206 - from_base - width, 206 - from_base)
  _ = expect_to_settle(margin, flat_shore(column => column < first or end <= column < 206))

  var bird = bird_at(44.0, Temper { ..wick, margin })
  narrower = flat_shore(column => column <= first or end <= column < 206)
  for _ in 0..30 * 60 {
    bird.advance(narrower, frame)
    expect bird.activity == :flying
  }
}

test "a bird doesn't take calm water for a wave as it tops a ridge" {
  _ = expect_to_settle(5, Islet { width: 17, from_base: 5, left_rise: 2, right_rise: 7 }.shore())
}

test "a bird isn't kept from feeding by calm water that comes into view at a brow" {
  _ = expect_to_settle(25, Islet { width: 35, from_base: 0, left_rise: 4, right_rise: 2 }.shore())
}

test "even a worn-out bird passes over a small island if there's a beach" {
  var bird = Bird { ..bird_at(80.0, wick), weariness: 1.0, tolerance: 1.0 }
  shore = flat_shore(column => column < 100 or 114 <= column < 170)
  while bird.column() == 80 or bird.activity == :flying { bird.advance(shore, frame) }
  expect bird.column() > 170

  // There it gets back its whole margin.
  for _ in 0..45 * 60 { bird.advance(shore, frame) }
  expect bird.alarm_distance(:left) == 16
}

test "on a small island, a bird flees a wave at once, and is up before it's caught" {
  (margin, side) = (each(4, 12, 20), each(Side.left, Side.right))
  var bird = expect_to_settle(margin, flat_shore(column => (column - 150).abs() > 6)), step = 0
  while bird.activity != :flying {
    shore = flat_shore(column => not -6 <= (column - 150) * side.step <= 5 - step / 8)
    expect not shore.is_covered(bird.column())
    bird.advance(shore, 1.0 / 120.0)
    step += 1
    expect step < 24 or bird.activity is :running | :flying
  }
}

test "a bird that's running from a wave hops up a castle without slowing or taking off" {
  side = each(Side.left, Side.right)
  var bird = bird_at(F64(150 + side.step * 9) + 0.5, wick), step = 0
  while bird.column() != 150 + side.step * 3 {
    water = flat_shore(column => (column - 150) * side.step >= 22 - step / 8)
    shore = with_castle(water, 150)
    before = copy bird
    bird.advance(shore, 1.0 / 120.0)
    expect bird.activity == :running and bird.position.y >= bird.ground(shore)
    expect (before.position.x - bird.position.x).is_near(F64(side.step) * 25.0 / 120.0, 1e-9)
    expect (bird.position.y - before.position.y).abs() < 0.76
    step += 1
  }

  expect bird.position.y == 16.0
}

test "a bird feeds only with three clear columns between it and a castle" {
  shore = with_castle(flat_shore(_ => false), 150)
  column = each(142, 143, 150, 157, 158)
  var bird = Bird { ..bird_at(F64(column) + 0.5, bold), activity: :feeding }
  bird.advance(shore, frame)
  expect (bird.activity == :feeding) == (column is 142 | 158)
}

test "a bird on a castle stays there to watch a wave that's coming" {
  var bird = Bird { ..bird_at(146.5, wick), left: Lookout { speed: 12.0 } }
  for step in 0..30 {
    bird.advance(with_castle(water_up_to(116 + step / 10), 150), 1.0 / 120.0)
    expect bird.activity == :watching and bird.position == Vector { x: 146.5, y: 16.0 }
  }
}

test "a bird that's behind a row of castles crosses them all, and feeds by the sea" {
  var shore = water_up_to(110), bird = bird_at(190.0, bold)
  for middle in [160, 169, 178] { shore = with_castle(shore, middle) }
  for _ in 0..20 * 60 {
    bird.advance(shore, frame)
    expect bird.activity is not :running | :flying and bird.position.y >= bird.ground(shore)
    expect bird.activity != :feeding or not 153 <= bird.column() <= 185
  }

  expect bird.column() < 125
}

test "a bird waits on a castle for the water to go out, and after four seconds turns back" {
  goes_out = each(false, true)
  var bird = bird_at(146.5, timid), step = 0
  while bird.activity != :feeding {
    edge = if goes_out and step > 240 { max(130 - (step - 240) / 12, 115) } else { 130 }
    bird.advance(with_castle(water_up_to(edge), 150), 1.0 / 120.0)
    step += 1
    if step < (if goes_out { 240 } else { 475 }) { expect bird.activity == :watching }
    expect step < 800
  }

  expect if goes_out { bird.column() <= 142 } else { bird.column() >= 158 }
}

test "a bird at the back of a castle sets off over it, whether the hidden water is in or out" {
  var bird = bird_at(156.5, bold)
  bird.advance(with_castle(water_up_to(each(110, 145)), 150), frame)
  expect bird.front(:left) is none and bird.position.x < 156.5
}

test "a bird scouts over a castle, and is chasing only once it has seen the water go out" {
  is_ebbing = each(false, true)
  var bird = bird_at(160.5, bold), gaits = List<Activity>()
  for step in 0..90 {
    bird.advance(with_castle(water_up_to(if is_ebbing { 125 - step / 3 } else { 110 }), 150), frame)
    if bird.is_on_castle(with_castle(water_up_to(0), 150)) or gaits.is_empty() {
      if gaits.last() != bird.activity { gaits.push(bird.activity) }
    }
  }

  expect gaits == if is_ebbing { [:scouting, :chasing] } else { [:scouting] }
  expect bird.column() <= 142
}

test "a bird looks over a castle where the sand falls away, unless it has surf on its own side" {
  has_surf = each(false, true)
  var shore = with_castle(water_up_to(100), 150), bird = bird_at(125.5, bold)
  for column in 155..170 { shore.spots[column].sand = 255 - column }
  if has_surf { bird.left.since_wave = 0.0 }
  bird.advance(shore, frame)
  expect (bird.activity == :scouting) == not has_surf
}

test "a bird that has seen a puddle behind a castle doesn't make for it again once it's hidden" {
  shore = with_castle(flat_shore(column => column <= 110 or 155 <= column <= 160), 150)
  var bird = Bird { temper: bold, position: Vector { x: 153.5, y: 16.0 } }.looking(shore, frame)
  bird.position = Vector { x: 141.5, y: 10.0 }
  seconds = each(14, 16)
  for _ in 0..seconds * 60 { bird = bird.looking(shore, frame) }
  expect bird.front(:right) is none
  expect bird.safe_columns(:right, 40, shore) == if seconds == 14 { 8 } else { 40 }
}

// Returns the seconds until it first feeds, and whether it flew.
fn search_for_food(edit bird: Bird, shore: Shore) -> (Int, Bool) {
  var frames = 0, has_flown = false
  while bird.activity != :feeding {
    bird.advance(shore, frame)
    has_flown = has_flown or bird.activity == :flying
    frames += 1
    expect frames < 60 * 60
  }

  (frames / 60, has_flown)
}

test "a hungry bird walks to sand that's nearer the sea than it likes, and flies if there's none" {
  edge = each(137, 138)
  shore = with_castle(flat_shore(column => column <= edge or 155 <= column <= 170), 150)
  var bird = Bird { temper: Temper { ..bold, margin: 6 }, position: Vector { x: 147.5, y: 16.0 } }
  (seconds, has_flown) = search_for_food(edit bird, shore)
  expect 12 <= seconds <= 14 and has_flown == (edge == 138)
  expect bird.column() == if has_flown { 176 } else { 142 }
}

test "a hungry bird with nowhere to fly to stays down" {
  shore = with_castle(flat_shore(column => column <= 140 or column >= 160), 150)
  var bird = Bird { temper: bold, position: Vector { x: 150.5, y: 16.0 } }
  for _ in 0..30 * 60 {
    bird.advance(shore, frame)
    expect bird.activity != :flying
  }
}

test "a bird doesn't scout toward a puddle that it remembers, unless it has watched that go" {
  has_gone = each(false, true)
  wet = with_castle(flat_shore(column => 155 <= column <= 160), 150)
  var bird = bird_at(170.5, bold).looking(wet, frame)
  dry = with_castle(flat_shore(_ => false), 150)
  bird.position.x = 177.5
  bird.advance(with_dune(if has_gone { dry } else { wet }, 173), frame)
  expect bird.front(:left) is none and (bird.activity == :scouting) == has_gone
}
