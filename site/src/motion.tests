const step = 1.0 / 120.0

fn after(take motion: Motion, steps: Int, held: Pose?, swell: Swell) -> Motion {
  for _ in 0..steps { motion.advance(held, swell, step) }
  motion
}

test "lifting the beach end makes gravity pull toward the neck" {
  motion = after(Motion(), 360, Pose { tilt: 0.2 }, :storm)
  expect motion.gravity().x.is_near(-0.1987, 0.001)
}

test "a hand can't turn the bottle over, and it comes level when it's let go" {
  held = after(Motion(), 360, Pose { tilt: 3.0, offset: Vector { x: 500.0 } }, :still)
  expect held.pose.tilt.is_near(steepest_tilt, 0.001)
  expect held.pose.offset.x.is_near(furthest_slide, 0.001)
  expect after(held, 360, none, :still).pose.tilt.is_near(0.0, 0.001)
}

test "the cradle dips the beach first, and lifts it half a period later" {
  expect after(Motion(), 244, none, :surf).pose.tilt.is_near(-0.105, 0.005)
  expect after(Motion(), 652, none, :surf).pose.tilt.is_near(0.105, 0.005)
}

test "a shake turns gravity upside down for a moment, and then it's over" {
  var motion = Motion(), most_upward = -1.0
  motion.shake()
  for _ in 0..480 {
    motion.advance(none, :still, step)
    most_upward = max(most_upward, motion.gravity().y)
  }

  expect most_upward > 1.0 and motion.gravity().y.is_near(-1.0, 0.001)
}
