// What each bird can see: a line from its eye to each wave front that it's watching, and a flag
// where that front would make it run.
import browser
import ../bird { Bird, eye_height }
import ../flock { Member }
import ../grid { columns }
import ../scene { Scene }
import ../shore { Front, Side }
import ../vector { Vector }
import ./drawing { Pen, apart, dot, fill_shape, line_through, stroke }

const calm = "#4a3a5e"
const alarmed = "#e0332b"

pub fn paint(pen: Pen, scene: Scene) {
  for member in scene.members {
    for side in Side.all { paint_side(pen, scene, member, side) }
  }
}

fn paint_side(pen: Pen, scene: Scene, member: Member, side: Side) {
  bird = member.bird
  front = bird.front(side) else return
  color = if bird.is_alarmed_from(side) { alarmed } else { calm }
  paint_line(pen, bird, front, F64(scene.shore.spots[front.column].crest) / 10.0, color)
  column = (bird.column() + side.step * bird.alarm_distance(side)).clamp(0, columns - 1)
  apart(pen, () => {
    pen.translate(F64(column) + 0.5, scene.ground[column])
    paint_flag(pen, 6.0 + 0.25 * F64(member.name.margin), member.name.plumage)
  })
}

fn paint_line(pen: Pen, bird: Bird, front: Front, crest: F64, color: Str) {
  eye = bird.position + Vector { y: eye_height }
  target = Vector { x: F64(front.column) + 0.5, y: crest }
  stroke(pen, line_through([eye, target]), color, 0.14)
  dot(pen, target.x, target.y, 0.6, color)
}

fn paint_flag(pen: Pen, height: F64, color: Str) {
  stroke(pen, line_through([Vector {}, Vector { y: height }]), calm, 0.14)
  fill_shape(pen, "M0 {height} l2.8 -0.9 l-2.8 -0.9", color)
}
