import ../beach { Beach }
import ../grid { cell_at, cell_under }
import ../helpers/shores { flat_shore, with_dune }
import ../helpers/worlds { frame }
import ../sea { Sea }

// A wave comes in at 20 columns a second, from 50 columns away. Returns how near it gets before the
// bird runs.
fn distance_at_alarm(temper: Temper, side: Side) -> Int {
  var bird = bird_at(if side == :left { 150.0 } else { 93.99 }, temper)
  for tick in 0..300 {
    shore = if side == :left { water_up_to(100 + tick / 3) } else { water_from(143 - tick / 3) }
    bird.advance(shore, frame)
    if bird.activity == :running {
      return bird.front(side)?.distance else panic("it ran from nothing")
    }
  }

  panic("the bird never ran")
}

test "each bird judges a wave for itself, by its margin and the wave's speed" {
  side = each(Side.left, Side.right)

  // That's 5 + 0.3 × 20 columns for one, and 12 + 0.8 × 20 for the other.
  expect 10 <= distance_at_alarm(bold, side) <= 11
  expect 26 <= distance_at_alarm(timid, side) <= 28
}

test "a bird dares go nearer to a wave that's going out, and wants more room once it's running" {
  watcher = bird_at(120.5, timid).looking(water_up_to(100), frame)
  expect watcher.alarm_distance(:left) == 12

  // That's 0.8 × 5 columns nearer, but it never gives up more than half of its margin.
  expect Bird { ..watcher, left: Lookout { ..watcher.left, speed: -5.0 } }.alarm_distance(:left)
    == 8
  expect Bird { ..watcher, left: Lookout { ..watcher.left, speed: -50.0 } }.alarm_distance(:left)
    == 6
  expect Bird { ..watcher, activity: :running, facing: :right }.alarm_distance(:left) == 16
}

test "a bird lets the water come closer when there's little sand left" {
  // With 60 columns left it wants its whole margin of 12, and with 16 it makes do with half of
  // them.
  expect bird_at(195.0, timid).looking(water_up_to(141), frame).alarm_distance(:left) == 12
  expect bird_at(195.0, timid).looking(water_up_to(185), frame).alarm_distance(:left) == 8
  expect bird_at(48.0, timid).looking(water_from(102), frame).alarm_distance(:right) == 12
  expect bird_at(48.0, timid).looking(water_from(58), frame).alarm_distance(:right) == 8
}

test "a bird outruns a wave, and keeps its feet dry" {
  var bird = bird_at(120.0, bold)
  for tick in 0..200 {
    bird.advance(water_up_to(100 + tick / 3), frame)
    expect bird.activity != :flying and bird.column() > 100 + tick / 3
  }
}

test "a bird runs to the left from a wave on its right" {
  var bird = bird_at(110.5, bold)
  bird.advance(flat_shore(column => column >= 114), frame)
  expect bird.activity == :running and bird.position.x < 110.5
}

test "a bird flies when the glass or more water is at its back" {
  var cornered = bird_at(rightmost, bold), hemmed_in = bird_at(110.5, bold)
  cornered.advance(water_up_to(198), frame)
  hemmed_in.advance(flat_shore(column => column <= 108 or column >= 113), frame)
  expect cornered.activity == :flying and hemmed_in.activity == :flying
}

test "a bird takes off when the lip of a wave is over its head, though its feet are dry" {
  beach = Beach(:strand)
  feet = Vector { x: 180.5, y: beach.heights[180] }
  var sea = Sea(beach), bird = Bird { temper: bold, position: feet, activity: :feeding }
  sea.pour(cell_at(60, 10), cell_under(feet + Vector { y: each(eye_height, 5.0) }), 0, 10_000)
  bird.advance(Shore.survey(sea, beach), frame)
  expect bird.activity == :flying
}

// A bird is held at column 140, and a wave comes at it from 70 columns off. On its other side there
// may be a pool, six columns wide. Returns how far off the wave is when the bird first flees.
fn gap_at_alarm(temper: Temper, side: Side, speed: Int, pool_gap: Int?) -> Int {
  var bird = bird_at(140.5, temper), step = 0
  loop {
    gap = 70 - speed * step / 120
    shore = flat_shore(column => {
      ahead = (column - 140) * side.step
      ahead >= gap or (pool_gap is some(behind) and behind <= -ahead < behind + 6)
    })

    bird = bird.looking(shore, 1.0 / 120.0)
    if bird.choose(shore).activity is :running | :flying { return gap }
    step += 1
  }
}

test "a still pool behind Wick doesn't keep it from seeing a wave" {
  expect gap_at_alarm(wick, :left, 15, none) == 26
  expect gap_at_alarm(wick, :left, 15, 18) == 26
}

type Approach = Int where 3 <= it <= 40

test "water on the other side never makes a bird flee a wave any later" (
  margin: Margin,
  side: Side,
  speed: Approach,
  pool_gap: Gap,
) {
  temper = Temper { ..wick, margin }
  (alone, with_pool) =
    (gap_at_alarm(temper, side, speed, none), gap_at_alarm(temper, side, speed, pool_gap))

  // A pool that's within the margin may alarm the bird by itself.
  expect if pool_gap > margin { with_pool == alone } else { with_pool >= alone }
}

test "a bird flies when waves close in from both sides, and runs if a dune hides one of them" {
  hidden: Side? = each(none, Side.left, Side.right)
  var bird = bird_at(140.5, wick), step = 0
  while bird.activity is not :running | :flying {
    var shore = flat_shore(column => (column - 140).abs() >= 50 - step / 8)
    if hidden is some(side) { shore = with_dune(shore, 140 + side.step * 8) }
    bird.position.x = 140.5
    bird.advance(shore, 1.0 / 120.0)
    step += 1
  }

  if hidden is some(side) {
    expect bird.front(side) is none and bird.front(side.opposite())?.distance == 26
    expect bird.activity == :running and bird.facing == side
  } else {
    expect bird.front(:left)?.distance == 26 and bird.front(:right)?.distance == 26
    expect bird.activity == :flying
  }
}

test "a bird runs from the front that alarms it, even toward water that's nearer" {
  var bird = Bird { ..bird_at(140.5, wick), left: Lookout { speed: 20.0 } }
  for _ in 0..2 {
    bird.advance(flat_shore(column => column <= 116 or column >= 158), frame)
  }

  expect bird.activity == :running and bird.position.x > 141.0
}
