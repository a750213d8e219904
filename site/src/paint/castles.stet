// The sandcastles, in the bottle's cells. They're painted before the beach, which hides their feet.
import browser
import math { pi }
import ../castle { Castle, FallenFlag, Flag, in_cells, width, wing }
import ../grid { column_at }
import ../plot { Plot }
import ../scene { Scene }
import ../vector { Vector }
import ./drawing { Pen, apart, dot, fill, fill_shape, gradient, line_through, stroke }

const edge = "#946334"
const shadow = "#5d3a1e"
const fitting = "#0f8a4a"
const refused = "#e0332b"

// Every other column is this much lower, which makes the battlements.
const notch = 1.0

// The flag flies above the head of a bird that's on the castle.
const pole_height = 7.5

pub fn paint(pen: Pen, scene: Scene) {
  for castle in scene.castles {
    foot = castle.flag_foot(scene.sand)
    apart(pen, () => {
      pen.translate(foot.x, foot.y)
      stroke(pen, Path2D("M0 -9 V0"), shadow, 0.26)
      paint_flag(pen, castle.flag, scene.seconds)
    })

    apart(pen, () => paint_walls(pen, castle, scene.sand))
  }
}

// The top edge of what's left. A column's corners crumble as it wears, toward any lower neighbor.
fn skyline_of(castle: Castle, sand: [F64]) -> List<Vector> {
  under = sand[castle.first()..=castle.last()]
  tops = List.filled_by(width, i => {
    under[i] + min(in_cells(castle.grains[i]), in_cells(castle.built[i]) - notch * F64(i % 2))
  })

  var points = List<Vector>()
  for i, top in tops {
    (x, worn) = (F64(castle.first() + i), in_cells(castle.built[i] - castle.grains[i]))
    (left, right) = (tops.get(i - 1) else under[i], tops.get(i + 1) else under[i])
    points.push(Vector { x, y: top - ((top - left) * 0.6).clamp(0.0, worn) })
    points.push(Vector { x: x + 0.5, y: top })
    points.push(Vector { x: x + 1.0, y: top - ((top - right) * 0.6).clamp(0.0, worn) })
  }

  points
}

fn paint_walls(pen: Pen, castle: Castle, sand: [F64]) {
  (left, right) = (F64(castle.first()), F64(castle.last() + 1))
  skyline = skyline_of(castle, sand)
  body = line_through([Vector { x: left }] + skyline + [Vector { x: right }])
  pen.fill_style = gradient(pen, Vector { x: left }, Vector { x: right }, [
    (0.0, "#f6d694"),
    (0.5, "#e9be7a"),
    (1.0, "#d4a260"),
  ])

  pen.fill(body)
  pen.clip(body)
  apart(pen, () => {
    // The carving leans with the top, if the sand under it has been shaped.
    left_top = sand[castle.first()] + in_cells(castle.built[0])
    right_top = sand[castle.last()] + in_cells(castle.built[width - 1])
    lean = (right_top - left_top) / F64(width - 1)
    pen.transform(1, lean, 0, 1, (left + right) / 2.0, (left_top + right_top) / 2.0)
    paint_carving(pen)
  })

  apart(pen, () => {
    pen.translate((left + right) / 2.0, sand[castle.middle])
    paint_door(pen)
  })

  // Where it has crumbled, the carving is washed off and the sand is dark.
  for i in 0..width {
    strength = min(in_cells(castle.built[i] - castle.grains[i]), 1.0)
    scar = line_through(skyline[max(3 * i - 1, 0)..3 * i + 3])
    stroke(pen, scar, "rgb(190 142 84 / {strength})", 1.3)
  }

  stroke(pen, body, edge, 0.4)
}

// The origin is at the middle of the top. There's a round tower at each end.
fn paint_carving(pen: Pen) {
  fill_shape(pen, "M-1.9 1 H1.9 V-16 H-1.9", "rgb(120 72 30 / 0.13)")
  fill_shape(pen, "M-2.6 1 h0.7 V-16 h-0.7 M3.7 1 h0.8 V-16 h-0.8", "rgb(120 72 30 / 0.16)")
  fill_shape(pen, "M-4.1 1 h0.6 V-16 h-0.6 M2.1 1 h0.6 V-16 h-0.6", "rgb(255 244 210 / 0.4)")
  joints = Path2D()
  for course in 0..12 {
    y = -3.0 - F64(course)
    joints.move_to(-4.5, y)
    joints.line_to(4.5, y)
    for brick in 0..5 {
      x = -4.0 + 1.8 * F64(brick) + 0.9 * F64(course % 2)
      joints.move_to(x, y)
      joints.line_to(x, y + 1.0)
    }
  }

  stroke(pen, joints, "rgb(120 72 30 / 0.2)", 0.09)
  stroke(pen, Path2D("M-4.5 -1.95 H4.5"), "rgb(120 72 30 / 0.45)", 0.3)
  stroke(pen, Path2D("M-4.5 -1.65 H4.5"), "#fbe6b4", 0.3)
  stroke(pen, Path2D("M-3.2 -3.1 v-0.9 M3.2 -3.1 v-0.9"), shadow, 0.55)
}

// The origin is on the sand.
fn paint_door(pen: Pen) {
  door = Path2D("M-1.15 -2 V2.4 a1.15 1.25 0 0 0 2.3 0 V-2")
  stroke(pen, door, "#fbe6b4", 0.6)
  fill(pen, door, shadow)
  stroke(pen, Path2D("M-0.4 -2 V3.4 M0.4 -2 V3.4"), "#8a5833", 0.12)
  dot(pen, 0.75, 1.5, 0.14, "#f0c75e")
}

// The origin is at the foot of its pole.
fn paint_flag(pen: Pen, flag: Flag, seconds: F64) {
  flutter = 0.45 * (seconds * 3.0).sin()
  stroke(pen, Path2D("M0 0 V{pole_height}"), shadow, 0.26)
  fill_shape(
    pen,
    "M0 {pole_height - 0.2} q2 {flutter} 4.2 {-1.2 - flutter / 2.0} q-2.2 {flutter - 0.2} -4.2 {-1.3 + flutter / 2.0}",
    flag.color,
  )
  dot(pen, 0.0, pole_height + 0.1, 0.3, "#f0c75e")
}

// Each topples onto its mound, lies there a while, and fades.
pub fn paint_fallen_flags(pen: Pen, scene: Scene) {
  for fallen in scene.fallen_flags {
    paint_fallen(pen, fallen, scene.ground[column_at(fallen.foot.x)])
  }
}

fn paint_fallen(pen: Pen, fallen: FallenFlag, ground: F64) {
  toppled = min(fallen.age * 4.0, 1.0).powi(2)
  apart(pen, () => {
    pen.global_alpha = min((1.0 - fallen.age) * 4.0, 1.0)
    pen.translate(fallen.foot.x, max(fallen.foot.y + (ground - fallen.foot.y) * toppled, ground))
    pen.rotate(toppled * pi * 0.5)
    paint_flag(pen, fallen.flag, 0.0)
  })
}

// Where a castle would stand. One that wouldn't fit is crossed out, so color isn't the only sign.
pub fn paint_outline(pen: Pen, plot: Plot, sand: [F64]) {
  (left, right) = (F64(plot.middle - wing), F64(plot.middle + wing + 1))
  var points: List<Vector> = [Vector { x: left, y: sand[column_at(left)] }]
  for i in 0..width {
    y = plot.top - notch * F64(i % 2)
    points += [Vector { x: left + F64(i), y }, Vector { x: left + F64(i + 1), y }]
  }

  points.push(Vector { x: right, y: sand[column_at(right - 1.0)] })
  shape = line_through(points)
  fill(pen, shape, "rgb(255 255 255 / 0.3)")
  if plot.refusal is not none {
    shape.add_path(Path2D("M{left + 3.0} {plot.top - 2.2} l3 -3 m-3 0 l3 3"))
  }

  stroke(pen, shape, "rgb(255 255 255 / 0.8)", 0.8)
  stroke(pen, shape, if plot.refusal is none { fitting } else { refused }, 0.42)
}
