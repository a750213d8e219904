// How the bottle itself moves, and the gravity that its contents feel. Times are in seconds.
import math { tau }
import ./vector { Vector }

pub const steepest_tilt = 0.25
pub const furthest_slide = 9.0

// This is a little quicker than the sea's own slosh, so each wave meets the last one's backwash.
const rocking_period = 6.8
pub const shake_time = 2.6

// An acceleration of this many cells a second squared feels as strong as gravity.
const one_gravity = 80.0
const hardest_jolt = 9.0

// A positive tilt lifts the base, where the beach is. The offset is along the tilted cradle, and
// up from it.
pub data Pose { tilt: F64 = 0.0, offset: Vector = Vector {} }
pub Pose is vector

// How far the cradle rocks the bottle by itself, in radians.
pub table Swell | label: Str | tilt: F64 {
  still         | "Still"    | 0.0
  lapping       | "Lapping"  | 0.06
  surf          | "Surf"     | 0.105
  storm         | "Storm"    | 0.2
}

pub type Motion {
  pub readonly pose: Pose = Pose {},
  velocity: Pose = Pose {},
  acceleration: Vector = Vector {},
  rocking_time: F64 = 0.0,
  shake_left: F64 = 0.0,
}

pub fn Motion.new() -> Motion { Motion {} }

pub fn Motion.shake(edit self) { @shake_left = shake_time }

// Ends any shake, and has the cradle's next rocking start as its first did, by dipping the beach.
pub fn Motion.stop(edit self) { (@shake_left, @rocking_time) = (0.0, 0.0) }

// The bottle follows a hand if one is holding it, and otherwise its cradle.
pub fn Motion.advance(edit self, held: Pose?, swell: Swell, seconds: F64) {
  @rocking_time += seconds
  @shake_left = max(@shake_left - seconds, 0.0)
  rocked = Pose { tilt: -swell.tilt * (tau * @rocking_time / rocking_period).sin() }
  goal = within_reach(held else rocked) + shaken(@shake_left)

  // These are springs that are just damped enough not to bounce.
  pull = goal - @pose
  turning = 36.0 * pull.tilt - 12.0 * @velocity.tilt
  @acceleration = pull.offset * 256.0 - @velocity.offset * 32.0
  @velocity += Pose { tilt: turning, offset: @acceleration } * seconds
  @pose += @velocity * seconds
}

// As near to a pose as a hand can hold the bottle.
pub fn within_reach(pose: Pose) -> Pose {
  Pose {
    tilt: pose.tilt.clamp(-steepest_tilt, steepest_tilt),
    offset: pose.offset.limited_to(furthest_slide),
  }
}

fn shaken(time_left: F64) -> Pose {
  strength = min(min(time_left, shake_time - time_left) * 4.0, 1.0)
  lift = 1.0 - (time_left * 9.0).cos()
  Pose { offset: Vector { x: 9.0 * (time_left * 7.0).sin(), y: 7.0 * lift } } * strength
}

// In the bottle's own directions, as a multiple of the gravity that it feels at rest.
pub fn Motion.gravity(self) -> Vector {
  jolt = (@acceleration / one_gravity).limited_to(hardest_jolt)
  Vector { y: -1.0 }.turned(-@pose.tilt) - jolt
}
