// The birds in real surf: first with no castle, then crossing castles, and then beside a calm sea.
import ../beach { Shape }
import ../bird { Activity, Bird }
import ../flock { Member }
import ../glass
import ../helpers/birds { expect_no_dithering, has_pair_within, is_chasing_out }
import ../helpers/scenes { droplets_in, waterline }
import ../helpers/worlds { follow_birds, is_whole, middles_of, play, wait, with_castles }
import ../motion { Swell }
import ../pace { step_time }
import ../scene { Handling }
import ../vector { Vector }
import ../world { World, new_world }

fn share_spent(steps: [List<Bird>], activity: Activity) -> F64 {
  F64(steps.sum(birds => birds.count(bird => bird.activity == activity))) / F64(5 * steps.size)
}

// What the birds did in ten rockings of the cradle. Each rocking has the birds at each of its
// steps.
data Outing { rockings: List<List<List<Bird>>>, morsels: List<Int> }

fn rock_ten_times(edit world: World, swell: Swell) -> Outing {
  before = world.flock.members.map(member => member.morsels)
  rockings = follow_birds(edit world, swell, 68).chunks(816).map(steps => steps.list())
  morsels = List.filled_by(5, i => world.flock.members[i].morsels - before[i])
  Outing { rockings, morsels }
}

// The sea is on the left of every beach that this is asked about.
fn has_chase(steps: [List<Bird>]) -> Bool {
  steps.any(birds => birds.any(bird => is_chasing_out(bird, :left)))
}

test "with no castle, each bird catches just what it always has in ten rockings of surf" {
  set_time_limit(600s)
  var world = new_world()
  expect rock_ten_times(edit world, :surf).morsels == [19, 16, 11, 13, 10]
  expect droplets_in(world.scene()) > 0

  // Still then lets the waves die away slowly.
  var edges = Set<Int>()
  wait(edit world, Handling {}, 20)
  play(edit world, Handling {}, 4, scene => _ = edges.add(waterline(scene)))
  expect edges.size > 5
}

test "on the opening beach the birds seldom stand inside each other, and never feed so" {
  set_time_limit(600s)
  (swell, most_percent) = each((Swell.lapping, 10), (Swell.surf, 25))
  var world = new_world()
  world.nudge()
  wait(edit world, Handling { swell }, 15)
  steps = follow_birds(edit world, swell, 60)
  in_a_lump = steps.count(birds => has_pair_within(birds, 3.0, [:feeding, :watching]))
  expect 100 * in_a_lump / steps.size < most_percent
  expect not steps.any(birds => has_pair_within(birds, 4.0, [:feeding]))
  expect world.flock.members.sum(member => member.morsels) >= 70
  for i in 0..5 { expect_no_dithering(steps.map(birds => birds[i])) }
}

test "the birds don't dither in the surf, or when their beach sinks between two waves" {
  set_time_limit(240s)
  var world = new_world(), flocks = List<List<Member>>()
  swell = each(Swell.still, Swell.surf)
  if swell == :still { world.choose_beach(:island) }
  for _ in 0..17 * 120 {
    world.advance(Handling { swell }, step_time)
    flocks.push(world.flock.members)
  }

  for i in 0..5 { expect_no_dithering(flocks.map(members => members[i].bird)) }
}

test "the birds settle and feed on an island that's been flattened to a few dry columns" {
  set_time_limit(600s)
  (height, dry_columns) = each((28.0, 16), (27.0, 13))
  var world = new_world()
  world.choose_beach(:island)
  wait(edit world, Handling {}, 4)
  wait(edit world, Handling { finger: Vector { x: 132.0, y: height } }, 12)
  wait(edit world, Handling {}, 120)
  steps = follow_birds(edit world, :still, 30)
  expect world.flock.shore.spots[100..200].count(spot => not spot.is_covered) == dry_columns
  expect share_spent(steps, :flying) == 0.0 and share_spent(steps, :feeding) > 0.1
}

test "on an island in lapping water, the birds are mostly on the ground" {
  set_time_limit(600s)
  var world = new_world()
  world.nudge()
  world.choose_beach(:island)
  wait(edit world, Handling { swell: :lapping }, 15)
  expect share_spent(follow_birds(edit world, :lapping, 60), :flying) <= 0.35
}

test "no bird feeds in a pit that's been dug down to the glass" {
  set_time_limit(240s)
  var world = new_world(), frames_on_glass = 0
  play(edit world, Handling { finger: Vector { x: 185.0, y: 0.0 } }, 12, scene => {
    for member in scene.members {
      column = member.bird.column()
      is_bare = scene.sand[column] < glass.bottom_at(F64(column) + 0.5) + 0.1
      expect not (is_bare and member.bird.activity == :feeding)
      if is_bare and member.bird.activity != :flying { frames_on_glass += 1 }
    }
  })

  expect frames_on_glass > 30
}

test "a bird at the foot of a castle on the strand runs up its wall from a wave" {
  set_time_limit(240s)
  world = with_castles([165])
  var shore = copy world.flock.shore, bird = copy world.flock.members[2].bird, step = 0
  bird.position = Vector { x: 156.5, y: world.beach.heights[156] }
  while bird.column() < 161 {
    shore.spots[148 + step / 8].is_covered = true
    shore.spots[148 + step / 8].crest = 330
    before = bird.position.x
    bird.advance(shore, step_time)
    expect bird.activity == :running and (bird.position.x - before).is_near(25.0 * step_time, 1e-9)
    step += 1
  }

  expect bird.position.y == 40.3
}

test "in lapping water every bird feeds, on both sides of a castle and never beside it" {
  set_time_limit(600s)
  var world = with_castles([165]), steps = List<List<Bird>>(), places = Set<Int>()
  for _ in 0..60 * 120 {
    world.advance(Handling { swell: :lapping }, step_time)
    birds = world.flock.members.map(member => member.bird)
    for bird in birds.filter(bird => bird.activity == :feeding) { places.add(bird.column()) }
    steps.push(birds)
  }

  // They don't stay shut behind it, but come back over for what the waves have left.
  expect steps[30 * 120..].any(
    birds => birds.any(bird => bird.activity == :feeding and bird.column() < 158)
  )
  expect world.flock.members.sum(member => member.morsels) >= 5

  // It's been worn, but it still stands on all of its columns.
  expect every column in 161..=169 { world.beach.has_castle(column) }
  expect every column in 158..=172 { not places.has(column) }
  expect (any column in 42..158 { places.has(column) })
    and any column in 173..206 { places.has(column) }
  for i in 0..5 {
    expect steps.any(birds => birds[i].activity == :feeding)
    expect_no_dithering(steps.map(birds => birds[i]))
  }
}

test "with a castle in the surf, the birds chase most waves, all eat, and seldom fly" {
  set_time_limit(600s)
  var world = with_castles([each(175, 180, 185)])
  outing = rock_ten_times(edit world, :surf)
  expect outing.rockings.count(has_chase) >= 8
  expect outing.morsels.sum() >= 30 and outing.morsels.all(caught => caught >= 1)
  steps = outing.rockings.flat_map(rocking => rocking)
  expect share_spent(steps, :flying) <= 0.1
  for i in 0..5 { expect_no_dithering(steps.map(birds => birds[i])) }
}

test "the birds keep coming back over two castles to chase the surf, and feed beyond both" {
  set_time_limit(600s)
  var world = with_castles([170, 183])
  rockings = rock_ten_times(edit world, :surf).rockings
  expect every first in 0..8 { rockings[first..first + 3].any(has_chase) }
  expect middles_of(world) == [170, 183]
  expect rockings[5..]
    .flat_map(rocking => rocking)
    .any(birds => birds.any(bird => bird.activity == :feeding and bird.column() < 166))
}

test "a castle that the water never reaches doesn't keep the birds from it" {
  set_time_limit(600s)
  var world = with_castles([185])
  outing = rock_ten_times(edit world, :lapping)
  expect is_whole(world) and outing.rockings.count(has_chase) >= 9 and outing.morsels.sum() >= 40
}

fn calm_beach_with_castle(shape: Shape, middle: Int) -> World {
  var world = new_world()
  world.choose_beach(shape)
  wait(edit world, Handling {}, 34)
  expect world.build(middle) is none
  world
}

test "the birds chase the surf past a castle on the bank" {
  set_time_limit(600s)
  var world = calm_beach_with_castle(:bank, 158)
  expect rock_ten_times(edit world, :surf).rockings.count(has_chase) >= 8
}

test "birds by the island's quiet pool cross a castle on its crest, to the side that has waves" {
  set_time_limit(600s)
  var world = calm_beach_with_castle(:island, 132)
  expect world.flock.members.all(member => member.bird.column() > 150)
  outing = rock_ten_times(edit world, :lapping)
  expect outing.rockings.count(has_chase) >= 8 and outing.morsels.sum() >= 30
}

test "beside a calm sea a castle hides the water, and the birds stay down and mostly feed" {
  set_time_limit(600s)
  var world = with_castles([165])
  steps = follow_birds(edit world, :still, 60)
  expect share_spent(steps, :flying) == 0.0 and share_spent(steps, :feeding) >= 0.4
  behind = steps.flat_map(birds => birds.filter(bird => bird.last_eye.column == 174))
  expect not behind.is_empty() and behind.all(bird => bird.front(:left) is none)
}

test "beside a calm sea, birds that three castles leave little room don't keep trekking over them" {
  set_time_limit(600s)
  var world = with_castles([165, 174, 183])
  steps = follow_birds(edit world, :still, 60)
  expect share_spent(steps, :flying) == 0.0 and share_spent(steps, :feeding) >= 0.3
}

test "once the surf at a castle has been calmed, every bird feeds in every minute" {
  set_time_limit(600s)
  (middle, swell, seconds) = each((158, Swell.surf, 23), (175, Swell.storm, 17))
  var world = with_castles([middle])
  wait(edit world, Handling { swell }, seconds)
  world.calm_down()
  wait(edit world, Handling {}, 20)
  for _ in 0..2 {
    steps = follow_birds(edit world, :still, 60)
    expect every i in 0..5 { steps.any(birds => birds[i].activity == :feeding) }
  }
}
