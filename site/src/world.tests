import random
import ./bird { Activity, Bird }
import ./flock { Member }
import ./glass
import ./grid { cell_at, center_of, column_at }
import ./helpers/birds { expect_no_dithering, has_pair_within, is_chasing_out, is_piled_up }
import ./helpers/scenes {
  droplets_in, expect_diners_are_dry, expect_droplets_in_view, expect_same_amounts,
  expect_survey_matches_edges, is_inside_edges, is_under_water, waterline,
}
import ./helpers/seas { face_slope, sea_beside, sea_up_to }
import ./helpers/worlds { follow_birds, frame, play, wait, with_castles }
import ./motion { Pose, Swell }
import ./shore { Side }

test "the cradle sends surf up the beach, and the birds chase it, feed and run" {
  set_time_limit(240s)
  var world = new_world()
  var seen = Set<Activity>(), highest = 0, lowest = 999, most_droplets = 0
  play(edit world, Handling { swell: :surf }, 21, scene => {
    expect_diners_are_dry(scene)
    expect_survey_matches_edges(scene)
    expect is_under_water(scene, Vector { x: 60.2, y: 4.0 })
    for member in scene.members { seen.add(member.bird.activity) }
    (lowest, highest) = (min(lowest, waterline(scene)), max(highest, waterline(scene)))
    most_droplets = max(most_droplets, droplets_in(scene))
  })

  expect lowest < 135 and highest > 170 and most_droplets > 10
  expect seen.has(:chasing) and seen.has(:feeding) and seen.has(:running)
  expect world.scene().members.all(member => member.morsels > 0)
}

fn steepest_face(world: World, first: Int, last: Int) -> F64 {
  var steepest = 0.0
  for column in first..=last { steepest = max(steepest, face_slope(world.sea, column)) }
  steepest
}

// The strand's sand begins to rise at about column 85, and a calm sea meets it at 147.
test "the cradle's wave is gentle in deep water, and steepens on the slope" {
  set_time_limit(240s)
  var world = new_world(), in_the_deep = 0.0, on_slope = 0.0
  for _ in 0..11 * 60 {
    world.advance(Handling { swell: :surf }, frame)
    in_the_deep = max(in_the_deep, steepest_face(world, 50, 80))
    on_slope = max(on_slope, steepest_face(world, 110, 140))
  }

  // That's under 22° in one place, and over 55° in the other.
  expect 0.1 < in_the_deep < 0.4 and on_slope > 1.5
}

test "a bottle that nobody touches throws no spray" {
  set_time_limit(240s)
  var world = new_world()
  play(edit world, Handling {}, 6, scene => { expect droplets_in(scene) == 0 })
}

test "a shake breaks the sea into droplets, and they find their way back" {
  set_time_limit(240s)
  var world = new_world(), most_droplets = 0
  world.shake()
  play(edit world, Handling {}, 6, scene => most_droplets = max(most_droplets, droplets_in(scene)))
  expect most_droplets > 100 and world.scene().flecks.count(fleck => fleck.size > 0.12) > 100
  play(edit world, Handling {}, 30, _ => {})
  expect droplets_in(world.scene()) < 5
  expect world.scene().flecks.count(fleck => fleck.size > 0.12) < 5
}

test "the edges of a shaken sea go around just the cells that are mostly water" {
  set_time_limit(240s)
  var world = new_world()
  world.shake()
  play(edit world, Handling {}, 3, _ => {})
  scene = world.scene()
  expect scene.water_edges.size > 10
  for cell, is_open in world.sea.is_open {
    expect not is_open or is_inside_edges(scene, center_of(cell)) == world.sea.is_mostly_water(cell)
  }
}

// Whether some column has water, then oil over it, and then water again, out where it's deep.
fn has_overhang(world: World) -> Bool {
  any column in 45..110 {
    any row in 15..60 {
      world.sea.wetness(cell_at(column, row)) < 0.5
        and world.sea.wetness(cell_at(column, row + 1)) > 0.5
    }
  }
}

test "layers that slide past each other curl over, and layers at rest don't" {
  var world = new_world()
  is_nudged = each(false, true)
  if is_nudged { world.nudge() }
  play(edit world, Handling {}, 1, _ => {})
  expect has_overhang(world) == is_nudged
}

test "through rough handling, the counts hold and no bird is drawn feeding under water" {
  set_time_limit(240s)
  var world = new_world(), rng = random.new(each(1, 2))
  (water, oil) = (world.scene().water.total(), world.scene().oil.total())
  for round in 0..8 {
    if round % 3 == 0 { world.shake() }
    if round == 4 { world.choose_beach(:island) }
    finger = Vector { x: 280.0 * rng.float() - 40.0, y: 110.0 * rng.float() - 20.0 }
    held = Pose { tilt: rng.float() - 0.5 }
    play(
      edit world,
      Handling { held, finger: if round % 2 == 1 { finger } else { none } },
      1,
      scene => {
        expect scene.water.total() == water and scene.oil.total() == oil
        expect_diners_are_dry(scene)
        expect_survey_matches_edges(scene)
        expect_droplets_in_view(scene)
      },
    )
  }
}

test "a chosen beach slides into place, and the birds find the water on both sides of the island" {
  set_time_limit(240s)
  var world = new_world(), sides = Set<Side>()
  world.choose_beach(:island)
  play(edit world, Handling { swell: :surf }, 19, scene => {
    expect_diners_are_dry(scene)
    expect_survey_matches_edges(scene)
    for member in scene.members {
      if member.bird.activity == :running { sides.add(member.bird.facing) }
    }
  })

  expect world.next_beach is none
  island = Beach(:island)
  for column, height in world.scene().sand { expect height.is_near(island.heights[column], 1e-9) }
  expect sides.size == 2
}

test "the birds don't dither in the surf, or when their beach sinks between two waves" {
  set_time_limit(240s)
  var world = new_world(), flocks = List<List<Member>>()
  swell = each(Swell.still, Swell.surf)
  if swell == :still { world.choose_beach(:island) }
  for _ in 0..17 * 120 {
    world.advance(Handling { swell }, step_time)
    flocks.push(world.flock.members)
  }

  for i in 0..5 { expect_no_dithering(flocks.map(members => members[i].bird)) }
}

fn share_spent(steps: [List<Bird>], activity: Activity) -> F64 {
  F64(steps.sum(birds => birds.count(bird => bird.activity == activity))) / F64(5 * steps.size)
}

test "the birds settle and feed on an island that's been flattened to a few dry columns" {
  set_time_limit(600s)
  (height, dry_columns) = each((28.0, 16), (27.0, 13))
  var world = new_world()
  world.choose_beach(:island)
  wait(edit world, Handling {}, 4)
  wait(edit world, Handling { finger: Vector { x: 132.0, y: height } }, 12)
  wait(edit world, Handling {}, 120)
  steps = follow_birds(edit world, :still, 30)
  expect world.flock.shore.spots[100..200].count(spot => not spot.is_covered) == dry_columns
  expect share_spent(steps, :flying) == 0.0 and share_spent(steps, :feeding) > 0.1
}

test "on an island in lapping water, the birds are mostly on the ground" {
  set_time_limit(600s)
  var world = new_world()
  world.nudge()
  world.choose_beach(:island)
  wait(edit world, Handling { swell: :lapping }, 15)
  expect share_spent(follow_birds(edit world, :lapping, 60), :flying) <= 0.35
}

test "on the opening beach the birds seldom stand inside each other, and never feed so" {
  set_time_limit(600s)
  (swell, most_percent) = each((Swell.lapping, 10), (Swell.surf, 25))
  var world = new_world()
  world.nudge()
  wait(edit world, Handling { swell }, 15)
  steps = follow_birds(edit world, swell, 60)
  in_a_lump = steps.count(birds => has_pair_within(birds, 3.0, [:feeding, :watching]))
  expect 100 * in_a_lump / steps.size < most_percent
  expect not steps.any(birds => has_pair_within(birds, 4.0, [:feeding]))
  expect world.flock.members.sum(member => member.morsels) >= 70
  for i in 0..5 { expect_no_dithering(steps.map(birds => birds[i])) }
}

test "no bird feeds in a pit that's been dug down to the glass" {
  set_time_limit(240s)
  var world = new_world(), frames_on_glass = 0
  play(edit world, Handling { finger: Vector { x: 185.0, y: 0.0 } }, 12, scene => {
    for member in scene.members {
      column = member.bird.column()
      is_bare = scene.sand[column] < glass.bottom_at(F64(column) + 0.5) + 0.1
      expect not (is_bare and member.bird.activity == :feeding)
      if is_bare and member.bird.activity != :flying { frames_on_glass += 1 }
    }
  })

  expect frames_on_glass > 30
}

test "the world keeps time at any frame rate, and skips a long gap" {
  var world = new_world()
  rate = each(30, 60, 144)
  for _ in 0..rate / 2 { world.advance(Handling {}, 1.0 / F64(rate)) }
  expect world.scene().seconds.is_near(0.5, 0.01)
  world.advance(Handling {}, 3600.0)
  expect world.scene().seconds < 0.55
}

fn middles_of(world: World) -> List<Int> { world.beach.castles.map(castle => castle.middle) }

fn is_whole(world: World) -> Bool {
  world.beach.castles.all(castle => castle.grains == castle.built)
}

// This goes by the heights that are drawn, and not by which cells are solid.
fn expect_nothing_in_castles(world: World, scene: Scene) {
  for column in 0..columns {
    if scene.ground[column] == scene.sand[column] { continue }
    for row in 0..=row_at(scene.ground[column] - 1e-9) {
      expect world.sea.units_in(cell_at(column, row)) == 0
    }
  }

  places = (scene.water_droplets + scene.oil_droplets).map(droplet => droplet.position)
    + scene.members.map(member => member.bird.position + Vector { y: 0.05 })
  for place in places {
    column = column_at(place.x)
    expect scene.ground[column] == scene.sand[column] or place.y >= scene.ground[column]
  }
}

test "a castle on a calm strand stands where it's built, and is as it was a minute later" {
  set_time_limit(240s)
  var world = with_castles([165])
  built = world.scene()
  for column in 0..columns {
    expect (built.ground[column] > built.sand[column]) == (161 <= column <= 169)
  }

  expect built.ground[161..=169].all(top => top.is_near(40.3, 0.02))
  expect_same_amounts(built)
  wait(edit world, Handling {}, 60)
  expect world.scene().castles == built.castles and world.scene().ground == built.ground
  expect_same_amounts(world.scene())
}

test "a bird that's standing where a castle is built ends up on top" {
  world = with_castles([165])
  scene = world.scene()
  expect scene.members.count(member => member.bird.position.y == 40.3) == 2
  expect_nothing_in_castles(world, scene)
}

fn expect_refusal(edit world: World, middle: Int, refusal: Refusal) {
  before = world.scene()
  expect world.plot_at(middle).refusal == refusal and world.build(middle) == refusal
  expect world.scene() == before
}

test "a castle is refused for the first reason that applies, and nothing changes" {
  var world = new_world()
  for middle in [150, 151, 20, 0] { expect_refusal(edit world, middle, :under_water) }
  for middle in [202, 207, 300, -30] { expect_refusal(edit world, middle, :no_clear_sand) }
  for middle in [196, 187, 201] { expect_refusal(edit world, middle, :too_high) }
  expect world.plot_at(152).refusal is none and world.plot_at(186).refusal is none

  expect world.build(165) is none
  for middle in [173, 165, 157] { expect_refusal(edit world, middle, :no_clear_sand) }
  expect world.build(174) is none and world.build(183) is none
  for middle in [140, 165, 196, 155] { expect_refusal(edit world, middle, :too_many) }
  expect middles_of(world) == [165, 174, 183]
  expect_same_amounts(world.scene())
}

test "a castle is refused on bare glass, and for water before another castle" {
  set_time_limit(240s)
  var world = with_castles([152])
  expect_refusal(edit world, 146, :under_water)
  wait(edit world, Handling { finger: Vector { x: 190.0, y: 0.0 } }, 8)
  scene = world.scene()
  expect scene.sand[190] < 2.7 and scene.shore.is_dry_around(190, 4)
  expect_refusal(edit world, 190, :no_clear_sand)
}

test "castles ride on sand that's shaped elsewhere, and a finger or a new beach levels them" {
  set_time_limit(240s)
  var world = with_castles([172, 183])
  before = world.scene()
  wait(edit world, Handling { finger: Vector { x: 70.0, y: 6.0 } }, 1)
  sunk = world.scene()
  expect sunk.castles == before.castles
  for column in [168, 176, 179, 187] {
    drop = before.sand[column] - sunk.sand[column]
    expect drop > 0.3 and sunk.ground[column].is_near(before.ground[column] - drop, 1e-9)
  }

  expect_nothing_in_castles(world, sunk)
  for _ in 0..12 {
    world.advance(Handling { finger: Vector { x: 172.0, y: 34.0 } }, frame)
  }

  expect middles_of(world) == [183] and is_whole(world)
  expect_same_amounts(world.scene())

  world.choose_beach(:bank)
  expect middles_of(world) == []
  play(edit world, Handling {}, 3, scene => expect_same_amounts(scene))
  bank = Beach(:bank)
  for column, height in world.scene().ground { expect height.is_near(bank.heights[column], 1e-9) }
}

fn percent_left(world: World) -> Int { world.beach.castles.first()?.percent_left() else 0 }

data Siege { seconds: Int, left_at_40: Int }

// Rocks a castle at column 170 until it falls, or the time is up.
fn besiege(edit world: World, swell: Swell, most_seconds: Int) -> Siege {
  var steps = 0, left_at_40 = 0
  while steps < most_seconds * 120 and world.beach.castles.first() is some(standing) {
    before = copy standing
    world.advance(Handling { swell }, step_time)
    steps += 1
    if steps == 40 * 120 { left_at_40 = percent_left(world) }
    expect percent_left(world) <= before.percent_left()
    expect world.beach.most_waves >= before.waves
    if steps % 120 == 0 { expect_same_amounts(world.scene()) }

    // The first wave takes sand from the seaward wall, and leaves the far one whole.
    if before.grains == before.built and world.beach.castles.first() is some(castle) {
      expect castle.grains[3..] == castle.built[3..]
      expect castle.waves == if castle.grains[0] < castle.built[0] { 1 } else { 0 }
    }
  }

  Siege { seconds: steps / 120, left_at_40 }
}

test "surf wears a castle down to a mound, a storm does so sooner, and lapping water is gentler" {
  set_time_limit(600s)
  var world = with_castles([170]), stormy = with_castles([170]), gentle = with_castles([170])
  before = world.scene().sand
  in_surf = besiege(edit world, :surf, 120)
  after = world.scene()
  expect after.castles.is_empty() and after.most_waves >= 3
  expect after.fallen_flags.map(fallen => fallen.flag) == [:red]
  expect_same_amounts(after)
  for column in 43..200 {
    rise = after.ground[column] - before[column]
    expect if (column - 170).abs() <= 10 { rise > 1.0 } else { rise >= 0.0 }
    expect (column - 170).abs() <= 25 or rise == 0.0
    expect (after.ground[column] - after.ground[column - 1]).abs() <= 0.75 + 1e-9
  }

  expect besiege(edit stormy, :storm, 120).seconds < in_surf.seconds
  expect besiege(edit gentle, :lapping, 40).left_at_40 > in_surf.left_at_40 > 25

  // A new castle starts from no waves, and the record stays.
  wait(edit world, Handling { held: Pose { tilt: 0.2 } }, 4)
  expect world.scene().fallen_flags.is_empty() and world.build(180) is none
  expect world.scene().castles[0].waves == 0 and world.scene().most_waves == after.most_waves
}

fn steps_until_covered(edit world: World, column: Int) -> Int {
  for step in 0..20 * 120 {
    if world.flock.shore.is_covered(column) { return step }
    world.advance(Handling { swell: :surf }, step_time)
  }

  20 * 120
}

test "a castle holds back the surf, and nothing gets inside it even in a shake" {
  set_time_limit(600s)
  var open = new_world(), world = with_castles([165])
  for _ in 0..=steps_until_covered(edit open, 172) + 60 {
    world.advance(Handling { swell: :surf }, step_time)
    expect not world.flock.shore.is_covered(172)
  }

  var steps_standing = 0
  for step in 0..12 * 120 {
    if step == 4 * 120 { world.shake() }
    world.advance(Handling { swell: :surf }, step_time)
    scene = world.scene()
    expect_nothing_in_castles(world, scene)
    expect_same_amounts(scene)
    expect_survey_matches_edges(scene)
    expect_diners_are_dry(scene)
    if not scene.castles.is_empty() { steps_standing += 1 }
  }

  expect steps_standing > 8 * 120 and percent_left(world) < 100
}

test "a castle that stands in still water loses nothing" {
  set_time_limit(240s)
  var beach = Beach(:strand)
  beach.build(128)
  sea = sea_beside(beach)
  var world = World(sea, beach, Flock(Shore.survey(sea, beach)))

  // Making room for it stirs the sea a little.
  wait(edit world, Handling {}, 20)
  settled = copy world.beach.castles[0]
  wait(edit world, Handling {}, 10)
  expect world.sea.is_mostly_water(cell_at(123, 25)) and world.sea.is_mostly_water(cell_at(133, 25))
  expect world.beach.castles[0].grains == settled.grains
  expect world.beach.castles[0].waves == settled.waves
}

test "in lapping water every bird feeds, on both sides of a castle and never beside it" {
  set_time_limit(600s)
  var world = with_castles([165]), steps = List<List<Bird>>(), places = Set<Int>()
  for _ in 0..60 * 120 {
    world.advance(Handling { swell: :lapping }, step_time)
    birds = world.flock.members.map(member => member.bird)
    for bird in birds.filter(bird => bird.activity == :feeding) { places.add(bird.column()) }
    steps.push(birds)
  }

  // They don't stay shut behind it, but come back over for what the waves have left.
  expect steps[30 * 120..].any(
    birds => birds.any(bird => bird.activity == :feeding and bird.column() < 158)
  )
  expect world.flock.members.sum(member => member.morsels) >= 5

  // It's been worn, but it still stands on all of its columns.
  expect every column in 161..=169 { world.beach.has_castle(column) }
  expect every column in 158..=172 { not places.has(column) }
  expect (any column in 42..158 { places.has(column) })
    and any column in 173..206 { places.has(column) }
  for i in 0..5 {
    expect steps.any(birds => birds[i].activity == :feeding)
    expect_no_dithering(steps.map(birds => birds[i]))
  }
}

test "a bird at the foot of a castle on the strand runs up its wall from a wave" {
  set_time_limit(240s)
  world = with_castles([165])
  var shore = copy world.flock.shore, bird = copy world.flock.members[2].bird, step = 0
  bird.position = Vector { x: 156.5, y: world.beach.heights[156] }
  while bird.column() < 161 {
    shore.spots[148 + step / 8].is_covered = true
    shore.spots[148 + step / 8].crest = 330
    before = bird.position.x
    bird.advance(shore, step_time)
    expect bird.activity == :running and (bird.position.x - before).is_near(25.0 * step_time, 1e-9)
    step += 1
  }

  expect bird.position.y == 40.3
}

// What the birds did in ten rockings of the cradle. Each rocking has the birds at each of its
// steps.
data Outing { rockings: List<List<List<Bird>>>, morsels: List<Int> }

fn rock_ten_times(edit world: World, swell: Swell) -> Outing {
  before = world.flock.members.map(member => member.morsels)
  rockings = follow_birds(edit world, swell, 68).chunks(816).map(steps => steps.list())
  morsels = List.filled_by(5, i => world.flock.members[i].morsels - before[i])
  Outing { rockings, morsels }
}

// The sea is on the left of every beach that this is asked about.
fn has_chase(steps: [List<Bird>]) -> Bool {
  steps.any(birds => birds.any(bird => is_chasing_out(bird, :left)))
}

test "with a castle in the surf, the birds chase most waves, all eat, and seldom fly" {
  set_time_limit(600s)
  var world = with_castles([each(175, 180, 185)])
  outing = rock_ten_times(edit world, :surf)
  expect outing.rockings.count(has_chase) >= 8
  expect outing.morsels.sum() >= 30 and outing.morsels.all(caught => caught >= 1)
  steps = outing.rockings.flat_map(rocking => rocking)
  expect share_spent(steps, :flying) <= 0.1
  for i in 0..5 { expect_no_dithering(steps.map(birds => birds[i])) }
}

test "the birds keep coming back over two castles to chase the surf, and feed beyond both" {
  set_time_limit(600s)
  var world = with_castles([170, 183])
  rockings = rock_ten_times(edit world, :surf).rockings
  expect every first in 0..8 { rockings[first..first + 3].any(has_chase) }
  expect middles_of(world) == [170, 183]
  expect rockings[5..]
    .flat_map(rocking => rocking)
    .any(birds => birds.any(bird => bird.activity == :feeding and bird.column() < 166))
}

test "a castle that the water never reaches doesn't keep the birds from it" {
  set_time_limit(600s)
  var world = with_castles([185])
  outing = rock_ten_times(edit world, :lapping)
  expect is_whole(world) and outing.rockings.count(has_chase) >= 9 and outing.morsels.sum() >= 40
}

fn calm_beach_with_castle(shape: Shape, middle: Int) -> World {
  var world = new_world()
  world.choose_beach(shape)
  wait(edit world, Handling {}, 34)
  expect world.build(middle) is none
  world
}

test "the birds chase the surf past a castle on the bank" {
  set_time_limit(600s)
  var world = calm_beach_with_castle(:bank, 158)
  expect rock_ten_times(edit world, :surf).rockings.count(has_chase) >= 8
}

test "birds by the island's quiet pool cross a castle on its crest, to the side that has waves" {
  set_time_limit(600s)
  var world = calm_beach_with_castle(:island, 132)
  expect world.flock.members.all(member => member.bird.column() > 150)
  outing = rock_ten_times(edit world, :lapping)
  expect outing.rockings.count(has_chase) >= 8 and outing.morsels.sum() >= 30
}

test "beside a calm sea a castle hides the water, and the birds stay down and mostly feed" {
  set_time_limit(600s)
  var world = with_castles([165])
  steps = follow_birds(edit world, :still, 60)
  expect share_spent(steps, :flying) == 0.0 and share_spent(steps, :feeding) >= 0.4
  behind = steps.flat_map(birds => birds.filter(bird => bird.last_eye.column == 174))
  expect not behind.is_empty() and behind.all(bird => bird.front(:left) is none)
}

test "with no castle, each bird catches just what it always has in ten rockings of surf" {
  set_time_limit(600s)
  var world = new_world()
  expect rock_ten_times(edit world, :surf).morsels == [19, 16, 11, 13, 10]
  expect droplets_in(world.scene()) > 0

  // Still then lets the waves die away slowly.
  var edges = Set<Int>()
  wait(edit world, Handling {}, 20)
  play(edit world, Handling {}, 4, scene => _ = edges.add(waterline(scene)))
  expect edges.size > 5
}

// Returns how many castles were built.
fn handle_roughly(edit world: World, seed: Int, rounds: Int) -> Int {
  var rng = random.new(seed), built = 0
  for _ in 0..rounds {
    for _ in 0..6 {
      if world.build(40 + rng.below(170)) is none { built += 1 }
      expect_nothing_in_castles(world, world.scene())
    }

    if rng.chance(0.15) { world.shake() }
    if rng.chance(0.1) { world.choose_beach(Shape.all[rng.below(4)]) }
    finger = Vector { x: 30.0 + 190.0 * rng.float(), y: 60.0 * rng.float() }
    held = Pose { tilt: 0.6 * rng.float() - 0.3 }
    handling = Handling { held, finger: if rng.chance(0.3) { finger } else { none } }
    for _ in 0..60 {
      world.advance(handling, frame)
      scene = world.scene()
      expect_nothing_in_castles(world, scene)
      expect_same_amounts(scene)
      expect_diners_are_dry(scene)
      expect_survey_matches_edges(scene)
      expect scene.castles.size <= 3 and scene.ground.all(top => top <= 47.0)
    }
  }

  built
}

test "through rough handling, castles keep everything out, and every amount stays the same" {
  set_time_limit(600s)
  var world = new_world()
  expect handle_roughly(edit world, each(1, 2), 12) >= 3
}

test "beside a calm sea, birds that three castles leave little room don't keep trekking over them" {
  set_time_limit(600s)
  var world = with_castles([165, 174, 183])
  steps = follow_birds(edit world, :still, 60)
  expect share_spent(steps, :flying) == 0.0 and share_spent(steps, :feeding) >= 0.3
}

fn morsels_in(world: World) -> Int { world.flock.members.sum(member => member.morsels) }

test "the puddle that surf leaves behind two castles doesn't cut the flock off from it" {
  set_time_limit(600s)
  var world = with_castles([152, 161]), steps_flying = 0
  for _ in 0..4 {
    before = morsels_in(world)
    var has_fed_seaward = false
    for _ in 0..68 * 120 {
      world.advance(Handling { swell: :surf }, step_time)
      for member in world.flock.members {
        is_seaward = world.beach.castles.all(castle => member.bird.column() < castle.first())
        if is_seaward and member.bird.activity == :feeding { has_fed_seaward = true }
        if member.bird.activity == :flying { steps_flying += 1 }
      }
    }

    expect morsels_in(world) >= before + 10 and has_fed_seaward
  }

  expect steps_flying <= 5 * 272 * 120 / 5
}

test "with a puddle between two castles, the birds go on eating, and don't pile up on the second" {
  set_time_limit(600s)
  var world = with_castles([162, 174]), last_catch = 0, steps_piled = 0
  for step in 0..136 * 120 {
    before = morsels_in(world)
    world.advance(Handling { swell: :surf }, step_time)
    if morsels_in(world) > before { last_catch = step }
    expect step - last_catch < 35 * 120
    if is_piled_up(world.flock.members.map(member => member.bird)) { steps_piled += 1 }
  }

  expect steps_piled <= 136 * 120 / 10
}

// A strand that has a hollow well above the sea, behind a castle or dug by hand, with the flock on
// its far side. It's none if the hollow's bottom is too flat to hold so narrow a puddle.
fn behind_puddle(place: Int, most_columns: Int, has_castle: Bool) -> World? {
  var beach = Beach(:strand)
  if has_castle {
    beach.build(place - 5)
  } else {
    finger = Vector { x: F64(place), y: beach.heights[place] - 4.5 }
    for _ in 0..12 { beach.pull_toward(finger) }
  }

  var sea = sea_beside(beach), brow = place - 1
  while beach.top_of(brow) <= beach.top_of(brow - 1) { brow -= 1 }
  var level = beach.top_of(brow)
  loop {
    sea = sea_up_to(copy sea.is_open, x => if x < F64(brow) { 27.0 } else { level })
    shore = Shore.survey(sea, beach)
    width = shore.spots[brow..].count(spot => spot.is_covered)
    if width == 0 { return none }
    if width <= most_columns {
      return World(sea, beach, Flock.placed(shore, [192.5, 194.5, 196.5, 198.5, 200.5]))
    }

    level -= 0.1
  }
}

fn behind_any_puddle(edit rng: random.Rng, has_castle: Bool) -> (World, Int) {
  loop {
    place = 170 + rng.below(10)
    if take behind_puddle(place, 3 + rng.below(7), has_castle) is some(world) {
      return (world, place)
    }
  }
}

test "no water that's as narrow as a castle keeps the flock from the waves, wherever it lies" {
  set_time_limit(600s)
  seed = each(0..8)
  var rng = random.new(seed), diners = Set<Int>()
  var (world, place) = behind_any_puddle(edit rng, seed % 2 == 0)
  for birds in follow_birds(edit world, :lapping, 27) {
    for i, bird in birds {
      if bird.activity == :feeding and bird.column() < place - 9 { diners.add(i) }
    }
  }

  // The most timid may find too little room between a castle and the sea.
  expect diners.size >= 4 and morsels_in(world) >= 10
}

test "the water that's left behind the Island as it rises gathers into a lagoon, and stays" {
  set_time_limit(240s)
  var world = new_world()
  world.choose_beach(:island)
  wait(edit world, Handling {}, 30)
  expect every column in 192..206 { world.flock.shore.is_covered(column) }
}
