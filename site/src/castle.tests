// Each column has 60,000 grains.
fn on_level_sand() -> Castle { Castle(:red, 100, List.filled(208, 10.0)) }

fn losses_of(castle: Castle) -> List<Int> { castle.grains.map(grains => 60_000 - grains) }

test "a blow wears the side that's struck, or the column that it passes over" {
  (column, inward, losses) = each(
    (96, 1, [400, 200, 100, 0, 0, 0, 0, 0, 0]),
    (104, -1, [0, 0, 0, 0, 0, 0, 100, 200, 400]),
    (104, 1, [0, 0, 0, 0, 0, 0, 0, 0, 400]),
    (99, 0, [0, 0, 0, 700, 0, 0, 0, 0, 0]),
  )

  var castle = on_level_sand()
  castle.weather([Blow { column, inward, grains: 800 }])
  expect losses_of(castle) == losses[..] and castle.percent_left() == 99
}

test "a wave counts when it comes after a second or more with none" {
  var castle = on_level_sand()
  for (quiet_steps, waves) in [(0, 1), (0, 1), (119, 1), (119, 1), (120, 2), (5, 2), (900, 3)] {
    for _ in 0..quiet_steps { castle.weather([]) }
    castle.weather([Blow { column: 96, inward: 1, grains: 1 }])
    expect castle.waves == waves
  }
}

test "a castle is spent with a quarter of its sand left, and shows 26% just before" {
  var castle = on_level_sand()
  expect castle.percent_left() == 100
  castle.grains = [0, 0, 0, 0, 0, 0, 15_001, 60_000, 60_000]
  expect not castle.is_spent() and castle.percent_left() == 26
  expect castle.stands_on(102) and not castle.stands_on(101)
  castle.grains[6] -= 1
  expect castle.is_spent()
}
