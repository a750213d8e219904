// The tests of the whole bottle are in world/, by subject. These are about all of it at once.
import random
import ./helpers/scenes {
  expect_diners_are_dry, expect_droplets_in_view, expect_survey_matches_edges,
}
import ./helpers/worlds { play }
import ./motion { Pose }
import ./shore { Side }

test "through rough handling, the counts hold and no bird is drawn feeding under water" {
  set_time_limit(240s)
  var world = new_world(), rng = random.new(each(1, 2))
  (water, oil) = (world.scene().water.total(), world.scene().oil.total())
  for round in 0..8 {
    if round % 3 == 0 { world.shake() }
    if round == 4 { world.choose_beach(:island) }
    finger = Vector { x: 280.0 * rng.float() - 40.0, y: 110.0 * rng.float() - 20.0 }
    held = Pose { tilt: rng.float() - 0.5 }
    play(
      edit world,
      Handling { held, finger: if round % 2 == 1 { finger } else { none } },
      1,
      scene => {
        expect scene.water.total() == water and scene.oil.total() == oil
        expect_diners_are_dry(scene)
        expect_survey_matches_edges(scene)
        expect_droplets_in_view(scene)
      },
    )
  }
}

test "a chosen beach slides into place, and the birds find the water on both sides of the island" {
  set_time_limit(240s)
  var world = new_world(), sides = Set<Side>()
  world.choose_beach(:island)
  play(edit world, Handling { swell: :surf }, 19, scene => {
    expect_diners_are_dry(scene)
    expect_survey_matches_edges(scene)
    for member in scene.members {
      if member.bird.activity == :running { sides.add(member.bird.facing) }
    }
  })

  expect world.next_beach is none
  island = Beach(:island)
  for column, height in world.scene().sand { expect height.is_near(island.heights[column], 1e-9) }
  expect sides.size == 2
}

test "the world keeps time at any frame rate, and skips a long gap" {
  var world = new_world()
  rate = each(30, 60, 144)
  for _ in 0..rate / 2 { world.advance(Handling {}, 1.0 / F64(rate)) }
  expect world.scene().seconds.is_near(0.5, 0.01)
  world.advance(Handling {}, 3600.0)
  expect world.scene().seconds < 0.55
}
