// Building castles, and what the surf and the shaping tool do to them.
import random
import ../beach { Beach, Shape }
import ../flock { Flock }
import ../grid { cell_at, column_at, columns, row_at }
import ../helpers/scenes { expect_diners_are_dry, expect_same_amounts, expect_survey_matches_edges }
import ../helpers/seas { sea_beside }
import ../helpers/worlds { frame, is_whole, middles_of, play, wait, with_castles }
import ../motion { Pose, Swell }
import ../pace { step_time }
import ../plot { Refusal }
import ../scene { Handling, Scene }
import ../shore { Shore }
import ../vector { Vector }
import ../world { World, new_world }

// This goes by the heights that are drawn, and not by which cells are solid.
fn expect_nothing_in_castles(world: World, scene: Scene) {
  for column in 0..columns {
    if scene.ground[column] == scene.sand[column] { continue }
    for row in 0..=row_at(scene.ground[column] - 1e-9) {
      expect world.sea.units_in(cell_at(column, row)) == 0
    }
  }

  places = (scene.water_droplets + scene.oil_droplets).map(droplet => droplet.position)
    + scene.members.map(member => member.bird.position + Vector { y: 0.05 })
  for place in places {
    column = column_at(place.x)
    expect scene.ground[column] == scene.sand[column] or place.y >= scene.ground[column]
  }
}

test "a castle on a calm strand stands where it's built, and is as it was a minute later" {
  set_time_limit(240s)
  var world = with_castles([165])
  built = world.scene()
  for column in 0..columns {
    expect (built.ground[column] > built.sand[column]) == (161 <= column <= 169)
  }

  expect built.ground[161..=169].all(top => top.is_near(40.3, 0.02))
  expect_same_amounts(built)
  wait(edit world, Handling {}, 60)
  expect world.scene().castles == built.castles and world.scene().ground == built.ground
  expect_same_amounts(world.scene())
}

test "a bird that's standing where a castle is built ends up on top" {
  world = with_castles([165])
  scene = world.scene()
  expect scene.members.count(member => member.bird.position.y == 40.3) == 2
  expect_nothing_in_castles(world, scene)
}

fn expect_refusal(edit world: World, middle: Int, refusal: Refusal) {
  before = world.scene()
  expect world.plot_at(middle).refusal == refusal and world.build(middle) == refusal
  expect world.scene() == before
}

test "a castle is refused for the first reason that applies, and nothing changes" {
  var world = new_world()
  for middle in [150, 151, 20, 0] { expect_refusal(edit world, middle, :under_water) }
  for middle in [202, 207, 300, -30] { expect_refusal(edit world, middle, :no_clear_sand) }
  for middle in [196, 187, 201] { expect_refusal(edit world, middle, :too_high) }
  expect world.plot_at(152).refusal is none and world.plot_at(186).refusal is none

  expect world.build(165) is none
  for middle in [173, 165, 157] { expect_refusal(edit world, middle, :no_clear_sand) }
  expect world.build(174) is none and world.build(183) is none
  for middle in [140, 165, 196, 155] { expect_refusal(edit world, middle, :too_many) }
  expect middles_of(world) == [165, 174, 183]
  expect_same_amounts(world.scene())
}

test "a castle is refused on bare glass, and for water before another castle" {
  set_time_limit(240s)
  var world = with_castles([152])
  expect_refusal(edit world, 146, :under_water)
  wait(edit world, Handling { finger: Vector { x: 190.0, y: 0.0 } }, 8)
  scene = world.scene()
  expect scene.sand[190] < 2.7 and scene.shore.is_dry_around(190, 4)
  expect_refusal(edit world, 190, :no_clear_sand)
}

test "castles ride on sand that's shaped elsewhere, and a finger or a new beach levels them" {
  set_time_limit(240s)
  var world = with_castles([172, 183])
  before = world.scene()
  wait(edit world, Handling { finger: Vector { x: 70.0, y: 6.0 } }, 1)
  sunk = world.scene()
  expect sunk.castles == before.castles
  for column in [168, 176, 179, 187] {
    drop = before.sand[column] - sunk.sand[column]
    expect drop > 0.3 and sunk.ground[column].is_near(before.ground[column] - drop, 1e-9)
  }

  expect_nothing_in_castles(world, sunk)
  for _ in 0..12 {
    world.advance(Handling { finger: Vector { x: 172.0, y: 34.0 } }, frame)
  }

  expect middles_of(world) == [183] and is_whole(world)
  expect_same_amounts(world.scene())

  world.choose_beach(:bank)
  expect middles_of(world) == []
  play(edit world, Handling {}, 3, scene => expect_same_amounts(scene))
  bank = Beach(:bank)
  for column, height in world.scene().ground { expect height.is_near(bank.heights[column], 1e-9) }
}

fn percent_left(world: World) -> Int { world.beach.castles.first()?.percent_left() else 0 }

data Siege { seconds: Int, left_at_40: Int }

// Rocks a castle at column 170 until it falls, or the time is up.
fn besiege(edit world: World, swell: Swell, most_seconds: Int) -> Siege {
  var steps = 0, left_at_40 = 0
  while steps < most_seconds * 120 and world.beach.castles.first() is some(standing) {
    before = copy standing
    world.advance(Handling { swell }, step_time)
    steps += 1
    if steps == 40 * 120 { left_at_40 = percent_left(world) }
    expect percent_left(world) <= before.percent_left()
    expect world.beach.most_waves >= before.waves
    if steps % 120 == 0 { expect_same_amounts(world.scene()) }

    // The first wave takes sand from the seaward wall, and leaves the far one whole.
    if before.grains == before.built and world.beach.castles.first() is some(castle) {
      expect castle.grains[3..] == castle.built[3..]
      expect castle.waves == if castle.grains[0] < castle.built[0] { 1 } else { 0 }
    }
  }

  Siege { seconds: steps / 120, left_at_40 }
}

test "surf wears a castle down to a mound, a storm does so sooner, and lapping water is gentler" {
  set_time_limit(600s)
  var world = with_castles([170]), stormy = with_castles([170]), gentle = with_castles([170])
  before = world.scene().sand
  in_surf = besiege(edit world, :surf, 120)
  after = world.scene()
  expect after.castles.is_empty() and after.most_waves >= 3
  expect after.fallen_flags.map(fallen => fallen.flag) == [:red]
  expect_same_amounts(after)
  for column in 43..200 {
    rise = after.ground[column] - before[column]
    expect if (column - 170).abs() <= 10 { rise > 1.0 } else { rise >= 0.0 }
    expect (column - 170).abs() <= 25 or rise == 0.0
    expect (after.ground[column] - after.ground[column - 1]).abs() <= 0.75 + 1e-9
  }

  expect besiege(edit stormy, :storm, 120).seconds < in_surf.seconds
  expect besiege(edit gentle, :lapping, 40).left_at_40 > in_surf.left_at_40 > 25

  // A new castle starts from no waves, and the record stays.
  wait(edit world, Handling { held: Pose { tilt: 0.2 } }, 4)
  expect world.scene().fallen_flags.is_empty() and world.build(180) is none
  expect world.scene().castles[0].waves == 0 and world.scene().most_waves == after.most_waves
}

fn steps_until_covered(edit world: World, column: Int) -> Int {
  for step in 0..20 * 120 {
    if world.flock.shore.is_covered(column) { return step }
    world.advance(Handling { swell: :surf }, step_time)
  }

  20 * 120
}

test "a castle holds back the surf, and nothing gets inside it even in a shake" {
  set_time_limit(600s)
  var open = new_world(), world = with_castles([165])
  for _ in 0..=steps_until_covered(edit open, 172) + 60 {
    world.advance(Handling { swell: :surf }, step_time)
    expect not world.flock.shore.is_covered(172)
  }

  var steps_standing = 0
  for step in 0..12 * 120 {
    if step == 4 * 120 { world.shake() }
    world.advance(Handling { swell: :surf }, step_time)
    scene = world.scene()
    expect_nothing_in_castles(world, scene)
    expect_same_amounts(scene)
    expect_survey_matches_edges(scene)
    expect_diners_are_dry(scene)
    if not scene.castles.is_empty() { steps_standing += 1 }
  }

  expect steps_standing > 8 * 120 and percent_left(world) < 100
}

test "a castle that stands in still water loses nothing" {
  set_time_limit(240s)
  var beach = Beach(:strand)
  beach.build(128)
  sea = sea_beside(beach)
  var world = World(sea, beach, Flock(Shore.survey(sea, beach)))

  // Making room for it stirs the sea a little.
  wait(edit world, Handling {}, 20)
  settled = copy world.beach.castles[0]
  wait(edit world, Handling {}, 10)
  expect world.sea.is_mostly_water(cell_at(123, 25)) and world.sea.is_mostly_water(cell_at(133, 25))
  expect world.beach.castles[0].grains == settled.grains
  expect world.beach.castles[0].waves == settled.waves
}

// Returns how many castles were built.
fn handle_roughly(edit world: World, seed: Int, rounds: Int) -> Int {
  var rng = random.new(seed), built = 0
  for _ in 0..rounds {
    for _ in 0..6 {
      if world.build(40 + rng.below(170)) is none { built += 1 }
      expect_nothing_in_castles(world, world.scene())
    }

    if rng.chance(0.15) { world.shake() }
    if rng.chance(0.1) { world.choose_beach(Shape.all[rng.below(4)]) }
    finger = Vector { x: 30.0 + 190.0 * rng.float(), y: 60.0 * rng.float() }
    held = Pose { tilt: 0.6 * rng.float() - 0.3 }
    handling = Handling { held, finger: if rng.chance(0.3) { finger } else { none } }
    for _ in 0..60 {
      world.advance(handling, frame)
      scene = world.scene()
      expect_nothing_in_castles(world, scene)
      expect_same_amounts(scene)
      expect_diners_are_dry(scene)
      expect_survey_matches_edges(scene)
      expect scene.castles.size <= 3 and scene.ground.all(top => top <= 47.0)
    }
  }

  built
}

test "through rough handling, castles keep everything out, and every amount stays the same" {
  set_time_limit(600s)
  var world = new_world()
  expect handle_roughly(edit world, each(1, 2), 12) >= 3
}
