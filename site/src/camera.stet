// There are three ways to say where something is. The bottle's cells tip with it. The room is
// measured in cells too, from the cradle's pivot. A canvas is in CSS pixels, with y pointing down.
import ./motion { Pose }
import ./vector { Vector }

// Where the pivot is, in the bottle's cells.
pub const pivot = Vector { x: 112.0, y: -5.0 }

pub fn in_room(in_bottle: Vector, pose: Pose) -> Vector {
  (in_bottle - pivot + pose.offset).turned(pose.tilt)
}

pub fn in_bottle(in_room: Vector, pose: Pose) -> Vector {
  in_room.turned(-pose.tilt) - pose.offset + pivot
}

// The part of the room that has to be in view.
pub data Shot { center: Vector, size: Vector }
pub Shot is vector

pub const whole_bottle = Shot {
  center: Vector { x: -20.0, y: 31.5 },
  size: Vector { x: 264.0, y: 123.0 },
}

// A shot fitted to a canvas. The scale is in pixels a cell.
pub data Camera { center: Vector, scale: F64, canvas_size: Vector }

pub fn Camera.new(shot: Shot, canvas_size: Vector) -> Camera {
  scale = min(canvas_size.x / shot.size.x, canvas_size.y / shot.size.y)

  // Spare height is mostly given to the sky.
  spare = canvas_size.y / scale - shot.size.y
  Camera { center: shot.center + Vector { y: 0.35 * spare }, scale, canvas_size }
}

pub fn Camera.on_canvas(self, in_room: Vector) -> Vector {
  offset = (in_room - @center) * @scale
  @canvas_size / 2.0 + Vector { x: offset.x, y: -offset.y }
}

pub fn Camera.in_room(self, on_canvas: Vector) -> Vector {
  offset = (on_canvas - @canvas_size / 2.0) / @scale
  @center + Vector { x: offset.x, y: -offset.y }
}

test "a point on the canvas leads back to the cell that was drawn there" {
  camera = Camera(whole_bottle, Vector { x: 900.0, y: 700.0 })
  pose = Pose { tilt: 0.2, offset: Vector { x: 5.0, y: 3.0 } }
  cell = Vector { x: 180.0, y: 40.0 }
  drawn_at = camera.on_canvas(in_room(cell, pose))
  expect (in_bottle(camera.in_room(drawn_at), pose) - cell).length() < 1e-9
}
