// Ways to set up a whole bottle, and to let time pass in it.
import ../bird { Bird }
import ../motion { Swell }
import ../pace { step_time }
import ../scene { Handling, Scene }
import ../world { World, new_world }

pub const frame = 1.0 / 60.0

pub fn with_castles(middles: [Int]) -> World {
  var world = new_world()
  for middle in middles { expect world.build(middle) is none }
  world
}

pub fn wait(edit world: World, handling: Handling, seconds: Int) {
  for _ in 0..seconds * 60 { world.advance(handling, frame) }
}

pub fn play(edit world: World, handling: Handling, seconds: Int, watch: fn(Scene)) {
  for _ in 0..seconds * 60 {
    world.advance(handling, frame)
    watch(world.scene())
  }
}

// The birds at each step of the next few seconds.
pub fn follow_birds(edit world: World, swell: Swell, seconds: Int) -> List<List<Bird>> {
  List.filled_by(seconds * 120, _ => {
    world.advance(Handling { swell }, step_time)
    world.flock.members.map(member => member.bird)
  })
}
