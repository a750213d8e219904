// Water that's cut off from the sea, and whether it keeps the birds from the waves.
import random
import ../beach { Beach }
import ../flock { Flock }
import ../helpers/birds { is_piled_up }
import ../helpers/seas { sea_beside, sea_up_to }
import ../helpers/worlds { follow_birds, morsels_in, wait, with_castles }
import ../pace { step_time }
import ../scene { Handling }
import ../shore { Shore }
import ../vector { Vector }
import ../world { World, new_world }

test "the puddle that surf leaves behind two castles doesn't cut the flock off from it" {
  set_time_limit(600s)
  var world = with_castles([152, 161]), steps_flying = 0
  for _ in 0..4 {
    before = morsels_in(world)
    var has_fed_seaward = false
    for _ in 0..68 * 120 {
      world.advance(Handling { swell: :surf }, step_time)
      for member in world.flock.members {
        is_seaward = world.beach.castles.all(castle => member.bird.column() < castle.first())
        if is_seaward and member.bird.activity == :feeding { has_fed_seaward = true }
        if member.bird.activity == :flying { steps_flying += 1 }
      }
    }

    expect morsels_in(world) >= before + 10 and has_fed_seaward
  }

  expect steps_flying <= 5 * 272 * 120 / 5
}

test "with a puddle between two castles, the birds go on eating, and don't pile up on the second" {
  set_time_limit(600s)
  var world = with_castles([162, 174]), last_catch = 0, steps_piled = 0
  for step in 0..136 * 120 {
    before = morsels_in(world)
    world.advance(Handling { swell: :surf }, step_time)
    if morsels_in(world) > before { last_catch = step }
    expect step - last_catch < 35 * 120
    if is_piled_up(world.flock.members.map(member => member.bird)) { steps_piled += 1 }
  }

  expect steps_piled <= 136 * 120 / 10
}

// A strand that has a hollow well above the sea, behind a castle or dug by hand, with the flock on
// its far side. It's none if the hollow's bottom is too flat to hold so narrow a puddle.
fn behind_puddle(place: Int, most_columns: Int, has_castle: Bool) -> World? {
  var beach = Beach(:strand)
  if has_castle {
    beach.build(place - 5)
  } else {
    finger = Vector { x: F64(place), y: beach.heights[place] - 4.5 }
    for _ in 0..12 { beach.pull_toward(finger) }
  }

  var sea = sea_beside(beach), brow = place - 1
  while beach.top_of(brow) <= beach.top_of(brow - 1) { brow -= 1 }
  var level = beach.top_of(brow)
  loop {
    sea = sea_up_to(copy sea.is_open, x => if x < F64(brow) { 27.0 } else { level })
    shore = Shore.survey(sea, beach)
    width = shore.spots[brow..].count(spot => spot.is_covered)
    if width == 0 { return none }
    if width <= most_columns {
      return World(sea, beach, Flock.placed(shore, [192.5, 194.5, 196.5, 198.5, 200.5]))
    }

    level -= 0.1
  }
}

fn behind_any_puddle(edit rng: random.Rng, has_castle: Bool) -> (World, Int) {
  loop {
    place = 170 + rng.below(10)
    if take behind_puddle(place, 3 + rng.below(7), has_castle) is some(world) {
      return (world, place)
    }
  }
}

test "no water that's as narrow as a castle keeps the flock from the waves, wherever it lies" {
  set_time_limit(600s)
  seed = each(0..8)
  var rng = random.new(seed), diners = Set<Int>()
  var (world, place) = behind_any_puddle(edit rng, seed % 2 == 0)
  for birds in follow_birds(edit world, :lapping, 27) {
    for i, bird in birds {
      if bird.activity == :feeding and bird.column() < place - 9 { diners.add(i) }
    }
  }

  // The most timid may find too little room between a castle and the sea.
  expect diners.size >= 4 and morsels_in(world) >= 10
}

test "the water that's left behind the Island as it rises gathers into a lagoon, and stays" {
  set_time_limit(240s)
  var world = new_world()
  world.choose_beach(:island)
  wait(edit world, Handling {}, 30)
  expect every column in 192..206 { world.flock.shore.is_covered(column) }
}
