// The sandpipers. Each is drawn facing right with its feet at the origin, and then put in place.
import browser
import math { pi }
import ../bird { Bird }
import ../flock { Member }
import ../grid { columns }
import ../scene { Scene }
import ../vector { Vector }
import ./drawing { Pen, apart, dot, fill, fill_shape, line_through, stroke }

const ink = "#33261f"
const hip = Vector { x: -0.1, y: 2.2 }

pub fn paint(pen: Pen, scene: Scene) {
  for member in scene.members.reversed() {
    apart(pen, () => {
      place(pen, member.bird, scene)
      paint_bird(pen, member, scene.seconds + member.bird.temper.probe_time * 7.0)
    })
  }
}

// A bird knows the sand's height only column by column, so its feet are set on the smooth surface.
fn place(pen: Pen, bird: Bird, scene: Scene) {
  (column, x) = (min(bird.column(), columns - 2), bird.position.x)
  is_on_castle = scene.shore.spots[column].has_castle
  slope = if is_on_castle { 0.0 } else { (scene.sand[column + 1] - scene.sand[column - 1]) / 2.0 }
  ground = scene.ground[column] + slope * (x - F64(column) - 0.5)
  hop = bird.position.y - bird.ground(scene.shore)
  is_flying = bird.activity == :flying
  pen.translate(x, if is_flying { max(bird.position.y, ground) } else { ground + hop })
  if not is_flying { pen.rotate(slope.atan() * 0.7) }
  pen.scale(F64(bird.facing.step), 1)
}

fn paint_bird(pen: Pen, member: Member, seconds: F64) {
  bird = member.bird
  is_flying = bird.activity == :flying
  if not is_flying { paint_legs(pen, bird) }
  pen.translate(hip.x, hip.y)
  pen.rotate(pitch(bird, seconds))
  if is_flying { paint_wing(pen, (seconds * 21.0 + 0.5).sin(), "#5d4938") }
  paint_body(pen, member.name.plumage)
  if is_flying { paint_wing(pen, (seconds * 21.0).sin(), member.name.plumage) }
}

// How far the bird tips back. It leans into a run, and bobs while it stands, as sandpipers do.
fn pitch(bird: Bird, seconds: F64) -> F64 {
  match bird.activity {
    :feeding => {
      stoop = min(min(bird.activity_time, bird.temper.probe_time - bird.activity_time) * 9.0, 1.0)
      -max(stoop, 0.0) * (0.88 + 0.1 * (seconds * 30.0).sin())
    }
    :running | :scouting | :chasing | :flying => -0.2
    :watching => 0.1 + 0.06 * (seconds * 7.0).sin()
    :strolling => -0.05
  }
}

// The legs swing by distance and not by time, so the feet don't slide.
fn paint_legs(pen: Pen, bird: Bird) {
  for half_turn in [0.0, pi] {
    phase = bird.position.x * F64(bird.facing.step) * 1.7 + half_turn
    foot = if bird.activity.speed > 0.0 {
      Vector { x: 0.95 * phase.sin(), y: max(0.5 * phase.cos(), 0.0) }
    } else {
      Vector { x: 0.3 * half_turn.cos() }
    }

    knee = (hip + foot) / 2.0 - Vector { x: 0.25 }
    stroke(pen, line_through([hip, knee, foot, foot + Vector { x: 0.5 }]), ink, 0.2)
  }
}

fn paint_body(pen: Pen, plumage: Str) {
  stroke(pen, Path2D("M2.1 1.85 Q3 1.7 3.75 1.35"), ink, 0.24)
  body = Path2D(
    "M-2.9 1.15 C-1.8 0.1 -1 -0.6 0.2 -0.55 C1.4 -0.5 2 0.4 1.95 1.3 C2.5 1.9 2.1 2.8 1.35 2.8"
      + " C0.7 2.8 0.5 2.3 0.3 1.9 C-0.6 1.9 -1.6 1.4 -2.9 1.15"
  )

  stroke(pen, body, "rgb(51 38 31 / 0.75)", 0.24)
  fill(pen, body, "#fffdf7")
  fill_shape(
    pen,
    "M-2.9 1.15 C-1.4 0.3 0.4 0 1 1.1 L0.95 2.1 L2.1 2.25 C1.8 3 0.6 3 0.3 1.9 C-0.6 1.9 -1.6 1.4 -2.9 1.15",
    plumage,
  )
  stroke(
    pen,
    Path2D("M-2 1.05 Q-0.8 0.6 0.2 0.75 M-1.1 1.3 Q-0.4 1.1 0.3 1.25"),
    "rgb(51 38 31 / 0.4)",
    0.14,
  )
  dot(pen, 1.55, 2.02, 0.17, ink)
}

// `lift` is 1 at the top of a wingbeat and -1 at the bottom.
fn paint_wing(pen: Pen, lift: F64, color: Str) {
  apart(pen, () => {
    pen.translate(0, 1.2)
    pen.scale(1, 0.2 + 0.85 * lift)
    fill_shape(pen, "M0.8 0 C1.2 1.8 0.2 3.2 -2.2 4.2 C-1.2 2.6 -1 1.4 -1.2 0", color)
    stroke(pen, Path2D("M-0.4 0.4 Q-0.2 2 -1.2 3.2"), "#fffdf7", 0.2)
  })
}
