import ../helpers/birds { expect_no_dithering }
import ../helpers/shores { flat_shore, with_castle }
import ../shore { Spot }

// Speeds are in columns a second, toward the bird. An edge wobbles by a few columns as it moves.
type Speed = Int where -10 <= it <= 25
type Wobble = Int where 0 <= it <= 3
type Slope = Int where -7 <= it <= 7
data Wave { gap: Gap, speed: Speed, wobble: Wobble }

fn Wave.gap_at(self, step: Int) -> Int { @gap - @speed * step / 120 + @wobble * (step / 4 % 2) }

fn steps_between(margin: Margin, left: Wave, right: Wave, slope: Slope) -> List<Bird> {
  var bird = bird_at(120.5, Temper { ..bold, margin }), steps = List<Bird>()
  for step in 0..360 {
    var shore = flat_shore(column => not -left.gap_at(step) < column - 120 < right.gap_at(step))
    for column, edit spot in shore.spots {
      rise = slope * min((column - 120).abs(), 10)
      spot = Spot { ..spot, sand: spot.sand + rise, crest: spot.crest + rise }
    }

    bird.advance(shore, 1.0 / 120.0)
    steps.push(bird)
  }

  steps
}

test "no bird dithers, whatever waves come at it, on a ridge or in a hollow" (
  margin: Margin,
  left: Wave,
  right: Wave,
  slope: Slope,
) {
  expect_no_dithering(steps_between(margin, left, right, slope))
}

test "a bird doesn't dither when it stops running from one wave just as it meets another" {
  (left, right) = (Wave { gap: 24, speed: 8, wobble: 3 }, Wave { gap: 39, speed: 23, wobble: 2 })
  expect_no_dithering(steps_between(7, left, right, 6))
}

test "a bird that's running from a wave hops up a castle without slowing or taking off" {
  side = each(Side.left, Side.right)
  var bird = bird_at(F64(150 + side.step * 9) + 0.5, wick), step = 0
  while bird.column() != 150 + side.step * 3 {
    water = flat_shore(column => (column - 150) * side.step >= 22 - step / 8)
    shore = with_castle(water, 150)
    before = copy bird
    bird.advance(shore, 1.0 / 120.0)
    expect bird.activity == :running and bird.position.y >= bird.ground(shore)
    expect (before.position.x - bird.position.x).is_near(F64(side.step) * 25.0 / 120.0, 1e-9)
    expect (bird.position.y - before.position.y).abs() < 0.76
    step += 1
  }

  expect bird.position.y == 16.0
}
