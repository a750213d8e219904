// What a press of Calm does, and what ends it.
import random
import ../beach { Beach, Shape }
import ../helpers/birds { is_chasing_out }
import ../helpers/scenes {
  droplets_in, expect_diners_are_dry, expect_droplets_in_view, expect_flat, expect_level_and_clear,
  expect_same_amounts, expect_same_sand, expect_survey_matches_edges, waterline,
}
import ../helpers/worlds {
  after_opening, calm_for_two_seconds, expect_calm_strand, frame, play, wait, with_castles,
}
import ../motion { Pose }
import ../scene { Handling }
import ../vector { Vector }
import ../world { World, new_world }

test "two seconds after Calm, the surf is the very sea that a still page opens with, and stays so" {
  set_time_limit(240s)
  var world = after_opening(:surf, 30)
  expect droplets_in(world.scene()) > 0
  calm_for_two_seconds(edit world)
  expect_calm_strand(edit world, 60)
}

test "Calm ends a shake in a storm" {
  set_time_limit(240s)
  var world = after_opening(:storm, 30)
  world.shake()
  wait(edit world, Handling { swell: :storm }, 1)
  expect world.scene().flecks.count(fleck => fleck.size > 0.12) > 100
  calm_for_two_seconds(edit world)
  expect_calm_strand(edit world, 5)
}

test "once the surf is calmed, a castle can be built by the water" {
  set_time_limit(240s)
  var world = after_opening(:surf, 30)
  calm_for_two_seconds(edit world)
  expect world.build(155) is none
}

test "surf that's chosen after a calm soon runs up the beach, however long the calm was" {
  set_time_limit(240s)
  var world = after_opening(:surf, 30)
  calm_for_two_seconds(edit world)
  wait(edit world, Handling {}, each(0, 4))
  var is_covered = false, has_chased = false
  for second in 0..14 {
    play(edit world, Handling { swell: :surf }, 1, scene => {
      if second < 7 and scene.shore.is_covered(160) { is_covered = true }
      if scene.members.any(member => is_chasing_out(member.bird, :left)) { has_chased = true }
    })
  }

  expect is_covered and has_chased
}

test "calming a calm strand three times moves no edge, and startles no bird" {
  set_time_limit(240s)
  var world = new_world()
  wait(edit world, Handling {}, each(0, 3, 20))
  for second in 0..13 {
    if second < 3 { world.calm_down() }
    play(edit world, Handling {}, 1, scene => {
      expect_level_and_clear(scene)
      expect waterline(scene) == 147
      expect scene.members.all(member => member.bird.activity is not :running | :flying)
    })
  }
}

test "pressing Calm again doesn't put off the calm" {
  set_time_limit(240s)
  var world = after_opening(:surf, 5)
  for _ in 0..2 {
    world.calm_down()
    wait(edit world, Handling {}, 1)
  }

  expect_calm_strand(edit world, 0)
}

// A beach that's been shaped and built on at random, in a storm that may have been shaken too.
fn tossed_about(seed: Int) -> World {
  var world = new_world(), rng = random.new(seed)
  world.choose_beach(Shape.all[seed % 4])
  wait(edit world, Handling {}, 4)
  for _ in 0..rng.below(4) {
    finger = Vector { x: 42.0 + 164.0 * rng.float(), y: 50.0 * rng.float() }
    wait(edit world, Handling { finger }, 1)
  }

  for _ in 0..rng.below(12) { _ = world.build(60 + rng.below(140)) }
  if rng.chance(0.5) { world.shake() }
  wait(edit world, Handling { swell: :storm }, 1 + rng.below(7))
  world
}

test "Calm works on any beach, moves no sand, wears no castle, and lasts" {
  set_time_limit(600s)
  var world = tossed_about(each(0..12))
  before = world.scene()
  world.calm_down()
  play(edit world, Handling {}, 2, scene => {
    expect_same_amounts(scene)
    expect_same_sand(scene, before)
    expect_diners_are_dry(scene)
    expect_survey_matches_edges(scene)
    expect_droplets_in_view(scene)
  })

  calmed = world.scene()
  expect_flat(calmed)
  expect_level_and_clear(calmed)
  wait(edit world, Handling {}, 5)
  expect_level_and_clear(world.scene())
  expect_same_sand(world.scene(), before)
  expect world.scene().water_edges == calmed.water_edges
  for i, member in calmed.members { expect member.morsels >= before.members[i].morsels }
}

// Stops just as a wave first bites the one castle.
fn rock_until_worn(edit world: World) {
  before = world.scene().castles[0].grains
  while world.scene().castles[0].grains == before {
    world.advance(Handling { swell: :surf }, frame)
  }
}

test "a wave that's breaking on a castle takes no more of it, and the next wave counts as new" {
  set_time_limit(240s)
  var world = with_castles([152])
  rock_until_worn(edit world)
  before = world.scene()
  calm_for_two_seconds(edit world)
  expect_same_sand(world.scene(), before)
  rock_until_worn(edit world)
  expect before.castles[0].waves == 1 and world.scene().castles[0].waves == 2
}

// Returns the sand as it lies once it has stopped.
fn finish_sliding(edit world: World) -> List<F64> {
  var sand = List<F64>()
  while world.scene().sand != sand {
    sand = world.scene().sand
    world.advance(Handling {}, frame)
  }

  sand
}

test "a beach that's sliding into place finishes, and the sea is calm two seconds later" {
  set_time_limit(240s)
  var world = after_opening(:storm, 6)
  world.choose_beach(:island)
  world.calm_down()
  island = Beach(:island)
  for column, height in finish_sliding(edit world) {
    expect height.is_near(island.heights[column], 1e-9)
  }

  wait(edit world, Handling {}, 2)
  expect_flat(world.scene())
  expect_level_and_clear(world.scene())
}

test "the waves spare a castle from the press on, even while its beach is still sliding" {
  set_time_limit(240s)
  var world = after_opening(:still, 0)
  world.choose_beach(:sandbar)
  expect world.build(160) is none
  is_calmed = each(false, true)
  if is_calmed { world.calm_down() }
  wait(edit world, Handling {}, 6)
  expect (world.scene().castles[0].percent_left() == 100) == is_calmed
}

type Touch = tip | shake | shape | build | beach | rock

test "whatever is done to the bottle sets a calmed sea moving, or one that's still settling" {
  set_time_limit(600s)
  var world = after_opening(:surf, 4)
  world.calm_down()
  for _ in 0..each(20, 120) { world.advance(Handling {}, frame) }
  var handling = Handling {}
  match each(Touch.all) {
    :tip => handling.held = Pose { tilt: 0.2 }
    :shake => world.shake()
    :shape => handling.finger = Vector { x: 100.0, y: 24.0 }
    :build => expect world.build(184) is none
    :beach => world.choose_beach(:bank)
    :rock => handling.swell = :lapping
  }

  wait(edit world, handling, 1)
  wait(edit world, Handling {}, 1)
  before = world.scene()
  play(edit world, Handling {}, 1, scene => expect_same_amounts(scene))
  expect world.scene().water_edges != before.water_edges
}

test "a castle that's refused doesn't cut the calming short" {
  set_time_limit(240s)
  var world = after_opening(:surf, 4)
  world.calm_down()
  wait(edit world, Handling {}, 1)
  expect world.build(100) == :under_water
  wait(edit world, Handling {}, 1)
  expect_calm_strand(edit world, 0)
}
