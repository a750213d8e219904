import ./camera { in_room }
import ./motion { Motion }

// The pivot is at the middle of this canvas, and a cell is two pixels.
fn dragged(tool: Tool, from_x: F64, by: Vector) -> Grip {
  camera = Camera { center: Vector {}, scale: 2.0, canvas_size: Vector { x: 600.0, y: 400.0 } }
  start = Vector { x: from_x, y: 100.0 }
  Grip { pointer: 1, tool, camera, pose: Pose {}, start, now: start + by }
}

test "the end that's dragged follows the pointer" {
  expect dragged(:tip, 500.0, Vector { y: -20.0 }).held_pose() == Pose { tilt: 0.1 }
  expect dragged(:tip, 100.0, Vector { y: -20.0 }).held_pose() == Pose { tilt: -0.1 }
  expect dragged(:tip, 100.0, Vector { x: 8.0 }).held_pose().offset == Vector { x: 4.0 }
}

test "a drag right over the pivot tips the bottle gently" {
  expect dragged(:tip, 300.0, Vector { y: -12.0 }).held_pose() == Pose { tilt: 0.1 }
}

test "only the shaping tool touches the sand, and it doesn't move the bottle" {
  grip = dragged(:shape, 340.0, Vector { y: 20.0 })
  expect grip.finger() == Vector { x: 132.0, y: 35.0 } and grip.held_pose() == Pose {}
  expect dragged(:tip, 340.0, Vector { y: 20.0 }).finger() is none
}

// How many cells the sand is shaped from the pointer, once the bottle has come to rest in the hand.
fn miss_after_press_at(pose: Pose) -> F64 {
  grip = Grip { ..dragged(:shape, 340.0, Vector { y: 20.0 }), pose }
  var motion = Motion()
  for _ in 0..480 { motion.advance(grip.held_pose(), :still, 1.0 / 120.0) }
  finger = grip.finger() else panic("it's the shaping tool")
  (in_room(finger, motion.pose) - grip.camera.in_room(grip.now)).length()
}

test "sand is shaped under the pointer, even if it was pressed at the top of a shake" {
  var motion = Motion()
  motion.shake()
  while motion.pose.offset.y < 12.0 { motion.advance(none, :still, 1.0 / 120.0) }
  expect miss_after_press_at(motion.pose) < 0.01
}

test "sand is shaped under the pointer, wherever the bottle was at the press" (
  tilt: i8,
  x: i8,
  y: i8,
) {
  offset = Vector { x: F64(x), y: F64(y) } / 4.0
  expect miss_after_press_at(Pose { tilt: F64(tilt) / 300.0, offset }) < 0.01
}
