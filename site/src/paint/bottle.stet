// The glass, its cork and the oil that fills it, in the bottle's cells.
import browser
import ../glass { axis, base, body_radius, neck_radius }
import ../vector { Vector }
import ./drawing { Pen, fill, fill_shape, line_through, stroke, upright_gradient }

const wall = 1.7
const mouth = -17.0

// Closer together where the glass curves most.
const stations = List.filled_by(41, i => glass.cork + F64(i))
  + List.filled_by(25, i => base - 9.0 + 9.0 * (F64(i) / 24.0 * 1.5708).sin())

const inside_edge = [Vector { x: mouth, y: axis + neck_radius }]
  + stations.map(x => Vector { x, y: glass.top_at(x) })
  + stations.reversed().map(x => Vector { x, y: glass.bottom_at(x) })
  + [Vector { x: mouth, y: axis - neck_radius }]

pub fn inside() -> Path2D { line_through(inside_edge) }

// What's behind the water and the sand.
pub fn paint_back(pen: Pen) {
  edge = inside()
  stroke(pen, edge, "rgb(38 92 96 / 0.55)", 2.0 * wall + 0.5)
  stroke(pen, edge, "rgb(190 228 220 / 0.9)", 2.0 * wall)
  pen.fill_style = upright_gradient(pen, axis - body_radius, axis + body_radius, [
    (0.3, "rgb(255 232 190 / 0.8)"),
    (0.65, "rgb(255 243 216 / 0.66)"),
    (1.0, "rgb(226 241 232 / 0.6)"),
  ])

  pen.fill(edge)
}

// What's in front of them.
pub fn paint_front(pen: Pen) {
  paint_cork(pen)
  edge = inside()
  stroke(pen, edge, "rgb(196 232 224)", 1.3)
  stroke(pen, edge, "rgb(255 255 255 / 0.8)", 0.35)
  paint_shine(pen)
  paint_lip(pen)
}

fn paint_shine(pen: Pen) {
  along_top = stations[12..44].map(x => Vector { x, y: glass.top_at(x) - 4.2 })
  stroke(pen, line_through(along_top[..20]), "rgb(255 255 255 / 0.6)", 1.6)
  fill_shape(pen, "M46 62.8 H150 q4 -1.2 0 -2.4 H46 q-3 1.2 0 2.4", "rgb(255 255 255 / 0.6)")
  fill_shape(pen, "M160 62.8 H176 q3 -1.2 0 -2.4 H160 q-3 1.2 0 2.4", "rgb(255 255 255 / 0.5)")
  fill_shape(pen, "M52 6.2 H186 q6 -0.6 0 -1.2 H52 q-6 0.6 0 1.2", "rgb(255 255 255 / 0.2)")
}

fn paint_cork(pen: Pen) {
  pen.fill_style = upright_gradient(pen, axis - neck_radius, axis + neck_radius, [
    (0.0, "#8f623b"),
    (0.65, "#d2a36e"),
    (1.0, "#b88752"),
  ])

  pen.fill(
    Path2D("M2 24.5 V43.5 H-17 L-25 44.2 q-1.6 0 -1.6 -1.6 V25.4 q0 -1.6 1.6 -1.6 L-17 24.5")
  )
  pores = Path2D()
  for i in 0..46 {
    (x, y) = ((F64(i) * 0.618).floor_mod(1.0), (F64(i * i) * 0.377).floor_mod(1.0))
    pores.rect(-25.5 + 26.0 * x, 25.3 + 17.0 * y, 0.5 + F64(i % 3) * 0.3, 0.35)
  }

  fill(pen, pores, "rgb(92 56 26 / 0.45)")
  fill_shape(pen, "M-17 24.5 H2 V43.5 H-17", "rgb(200 232 224 / 0.3)")
}

fn paint_lip(pen: Pen) {
  lip = Path2D()
  lip.round_rect(mouth - 2.0, axis - neck_radius - 3.2, 5.0, 2.0 * neck_radius + 6.4, 2.2)
  fill(pen, lip, "rgb(196 232 224 / 0.8)")
  stroke(pen, lip, "rgb(38 92 96 / 0.55)", 0.28)
  stroke(pen, Path2D("M-17.4 36 V44.6"), "rgb(255 255 255 / 0.85)", 0.9)
}
