import ../helpers/shores { flat_shore }
import ../helpers/worlds { frame }

test "a bird that's caught flies to dry sand and lands" {
  var bird = bird_at(110.0, bold)
  shore = water_up_to(140)
  for _ in 0..40 { bird.advance(shore, frame) }
  expect bird.activity == :flying and bird.position.y > 15.0
  for _ in 0..200 { bird.advance(shore, frame) }
  expect bird.activity != :flying and bird.column() > 145 and bird.position.y == 10.0
}

test "with no sand to stand on, a bird stays in the air and inside the glass" {
  var bird = bird_at(190.0, timid)
  shore = flat_shore(_ => true)
  for _ in 0..900 {
    bird.advance(shore, frame)
    expect bird.activity == :flying and leftmost <= bird.position.x <= rightmost
  }
}

test "over a sea that nearly fills the bottle, a bird's wings stay under the glass" {
  var bird = bird_at(190.0, timid), shore = flat_shore(_ => true)
  for edit spot in shore.spots { spot.crest = 640 }
  for _ in 0..600 {
    bird.advance(shore, frame)

    // A raised wing is under seven cells above the feet.
    expect bird.position.y + 7.0 <= glass.top_at(bird.position.x)
  }

  expect bird.position.y > 55.0
}

test "even a worn-out bird passes over a small island if there's a beach" {
  var bird = Bird { ..bird_at(80.0, wick), weariness: 1.0, tolerance: 1.0 }
  shore = flat_shore(column => column < 100 or 114 <= column < 170)
  while bird.column() == 80 or bird.activity == :flying { bird.advance(shore, frame) }
  expect bird.column() > 170

  // There it gets back its whole margin.
  for _ in 0..45 * 60 { bird.advance(shore, frame) }
  expect bird.alarm_distance(:left) == 16
}
