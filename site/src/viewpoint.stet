// Moves the camera between the whole bottle and a close-up that follows the birds.
import ./camera { Shot, in_room, whole_bottle }
import ./grid { column_at }
import ./motion { Pose }
import ./scene { Scene }
import ./vector { Vector }

const close_up_size = Vector { x: 100.0, y: 54.0 }

// The focus is in the bottle's cells. Closeness runs from 0 for the whole bottle to 1.
pub data Viewpoint { focus: Vector = Vector { x: 145.0, y: 33.0 }, closeness: F64 = 0.0 }

pub fn Viewpoint.follow(edit self, scene: Scene, is_close: Bool, seconds: F64) {
  birds_at = scene.members.sum(member => member.bird.position.x) / F64(scene.members.size)

  // It looks a little out to sea, to catch the wave before it arrives.
  x = (birds_at - 18.0).clamp(70.0, 158.0)
  @focus += (Vector { x, y: scene.sand[column_at(x)] + 7.0 } - @focus) * eased(seconds, 1.4)
  @closeness += ((if is_close { 1.0 } else { 0.0 }) - @closeness) * eased(seconds, 0.2)
}

fn eased(seconds: F64, time_constant: F64) -> F64 { 1.0 - (-seconds / time_constant).exp() }

fn Viewpoint.close_up(self, pose: Pose) -> Shot {
  Shot { center: in_room(@focus, pose), size: close_up_size }
}

pub fn Viewpoint.shot(self, pose: Pose) -> Shot {
  whole_bottle + (@close_up(pose) - whole_bottle) * @closeness
}

// An upright screen's second picture shows whichever of the two the first doesn't.
pub fn Viewpoint.other_shot(self, pose: Pose) -> Shot {
  @close_up(pose) + (whole_bottle - @close_up(pose)) * @closeness
}
