import ../helpers/shores { flat_shore, with_castle }
import ../helpers/worlds { frame }

// Returns the seconds until it first feeds, and whether it flew.
fn search_for_food(edit bird: Bird, shore: Shore) -> (Int, Bool) {
  var frames = 0, has_flown = false
  while bird.activity != :feeding {
    bird.advance(shore, frame)
    has_flown = has_flown or bird.activity == :flying
    frames += 1
    expect frames < 60 * 60
  }

  (frames / 60, has_flown)
}

test "a hungry bird walks to sand that's nearer the sea than it likes, and flies if there's none" {
  edge = each(137, 138)
  shore = with_castle(flat_shore(column => column <= edge or 155 <= column <= 170), 150)
  var bird = Bird { temper: Temper { ..bold, margin: 6 }, position: Vector { x: 147.5, y: 16.0 } }
  (seconds, has_flown) = search_for_food(edit bird, shore)
  expect 12 <= seconds <= 14 and has_flown == (edge == 138)
  expect bird.column() == if has_flown { 176 } else { 142 }
}

test "a hungry bird with nowhere to fly to stays down" {
  shore = with_castle(flat_shore(column => column <= 140 or column >= 160), 150)
  var bird = Bird { temper: bold, position: Vector { x: 150.5, y: 16.0 } }
  for _ in 0..30 * 60 {
    bird.advance(shore, frame)
    expect bird.activity != :flying
  }
}
