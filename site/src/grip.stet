// A press on the picture, from when it begins until it's let go.
import ./camera { Camera, Shot, in_bottle }
import ./motion { Pose, within_reach }
import ./vector { Vector }

pub type Tool = tip | shape | build

// Near the pivot a tiny drag would swing the bottle wildly, so it acts as if it were this far out.
const shortest_lever = 60.0

// The camera and the pose are those at the press. Going by later ones would let the bottle's own
// movement count as the pointer's. The two points are on the canvas.
pub data Grip { pointer: Int, tool: Tool, camera: Camera, pose: Pose, start: Vector, now: Vector }

// Dragging up or down tips the end that was taken, and dragging sideways slides the bottle. It's
// held steady while its sand is being shaped.
pub fn Grip.held_pose(self) -> Pose {
  if @tool == :shape { return @pose }
  start = @camera.in_room(@start)
  drag = @camera.in_room(@now) - start
  lever = max(start.x.abs(), shortest_lever).copysign(start.x)
  @pose + Pose { tilt: drag.y / lever, offset: Vector { x: drag.x } }
}

// Where the sand is being drawn to, in the bottle's cells. A shake may have thrown the bottle
// further than it can be held.
pub fn Grip.finger(self) -> Vector? {
  if @tool == :shape { in_bottle(@camera.in_room(@now), within_reach(@pose)) } else { none }
}

// Where a pointer is over the picture, whether or not it's pressed.
pub data Hover { point: Vector, canvas_size: Vector }

// The column that's drawn under it, which may be outside the bottle.
pub fn Hover.column(self, shot: Shot, pose: Pose) -> Int {
  in_bottle(Camera(shot, @canvas_size).in_room(@point), pose).x.floor().to_int_clamped(-999, 999)
}
