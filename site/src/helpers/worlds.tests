// Ways to set up a whole bottle, and to let time pass in it.
import ../bird { Bird }
import ../motion { Swell }
import ../pace { step_time }
import ../scene { Handling, Scene }
import ../world { World, new_world }
import ./scenes { expect_level_and_clear, expect_same_amounts, waterline }

pub const frame = 1.0 / 60.0

pub fn with_castles(middles: [Int]) -> World {
  var world = new_world()
  for middle in middles { expect world.build(middle) is none }
  world
}

pub fn wait(edit world: World, handling: Handling, seconds: Int) {
  for _ in 0..seconds * 60 { world.advance(handling, frame) }
}

pub fn play(edit world: World, handling: Handling, seconds: Int, watch: fn(Scene)) {
  for _ in 0..seconds * 60 {
    world.advance(handling, frame)
    watch(world.scene())
  }
}

// The birds at each step of the next few seconds.
pub fn follow_birds(edit world: World, swell: Swell, seconds: Int) -> List<List<Bird>> {
  List.filled_by(seconds * 120, _ => {
    world.advance(Handling { swell }, step_time)
    world.flock.members.map(member => member.bird)
  })
}

// The page opens with a nudge, unless the device asks for less motion.
pub fn after_opening(swell: Swell, seconds: Int) -> World {
  var world = new_world()
  world.nudge()
  wait(edit world, Handling { swell }, seconds)
  world
}

pub fn calm_for_two_seconds(edit world: World) {
  world.calm_down()
  play(edit world, Handling {}, 2, scene => expect_same_amounts(scene))
}

pub fn expect_calm_strand(edit world: World, seconds: Int) {
  opening = new_world().scene()
  for _ in 0..=seconds {
    scene = world.scene()
    expect_level_and_clear(scene)
    expect waterline(scene) == 147 and scene.sand == opening.sand
    expect scene.water_edges == opening.water_edges and scene.water_colors == opening.water_colors
    wait(edit world, Handling {}, 1)
  }
}

pub fn morsels_in(world: World) -> Int { world.flock.members.sum(member => member.morsels) }

pub fn middles_of(world: World) -> List<Int> { world.beach.castles.map(castle => castle.middle) }

pub fn is_whole(world: World) -> Bool {
  world.beach.castles.all(castle => castle.grains == castle.built)
}
