// The beach, in the bottle's cells.
import browser
import random
import ../flock { Patch }
import ../grid { column_at, columns }
import ../scene { Scene }
import ../vector { Vector }
import ./drawing {
  Pen, add_circle, apart, fill, fill_shape, gradient, line_through, stroke, upright_gradient,
}

const first_column = 40

// The dots that are painted on the sand.
pub data Specks { dark: Path2D, light: Path2D }

pub fn Specks.new() -> Specks {
  var rng = random.new(7)
  specks = Specks { dark: Path2D(), light: Path2D() }
  for _ in 0..450 {
    for shade in [specks.dark, specks.light] {
      place = Vector { x: 42.0 + 164.0 * rng.float(), y: 2.0 + 45.0 * rng.float() }
      add_circle(shade, place, 0.09 + 0.12 * rng.float())
    }
  }

  specks
}

pub fn paint(pen: Pen, scene: Scene, specks: Specks) {
  var surface = List<Vector>()
  for column in first_column..columns by 2 {
    surface.push(Vector { x: F64(column) + 0.5, y: scene.sand[column] })
  }

  edge = line_through(surface)
  body = line_through(surface + [Vector { x: F64(columns) }, Vector { x: F64(first_column) }])
  pen.fill_style =
    upright_gradient(pen, 0.0, 44.0, [(0.0, "#c08f56"), (0.5, "#e2bb80"), (1.0, "#f3d9a4")])
  pen.fill(body)
  apart(pen, () => {
    pen.clip(body)
    paint_layers(pen, surface)
    fill(pen, specks.dark, "rgb(110 70 30 / 0.4)")
    fill(pen, specks.light, "rgb(255 250 235 / 0.6)")
    paint_shells(pen)
    paint_damp(pen, edge, scene.patches)
    paint_morsels(pen, scene)
  })

  stroke(pen, edge, "rgb(150 108 60 / 0.6)", 0.25)
}

// It stands with its point in the sand.
pub fn paint_trowel(pen: Pen, scene: Scene, x: F64) {
  apart(pen, () => {
    pen.translate(x, scene.ground[column_at(x)])
    blade = Path2D("M0 -0.5 L2.2 4 Q0 5.6 -2.2 4 Z")
    stroke(pen, Path2D("M0 4 V9"), "#523020", 1.2)
    stroke(pen, blade, "#fffdf7", 0.6)
    fill(pen, blade, "#e0332b")
  })
}

fn paint_layers(pen: Pen, surface: [Vector]) {
  for share in [0.25, 0.5, 0.74] {
    layer = surface.map(point => {
      Vector { x: point.x, y: point.y * share + 0.6 * (point.x * 0.11 + share * 20.0).sin() }
    })

    stroke(pen, line_through(layer), "rgb(140 92 40 / 0.1)", 4.0 - 3.0 * share)
  }
}

// These lie against the glass, and show only while there's sand around them.
fn paint_shells(pen: Pen) {
  for (x, y, turn) in [(131.0, 10.0, 0.5), (186.0, 25.0, -0.6), (198.0, 11.0, 0.2)] {
    apart(pen, () => {
      pen.translate(x, y)
      pen.rotate(turn)
      fill_shape(
        pen,
        "M-0.7 -1.6 h1.4 l-0.1 0.6 L2 0.2 C1.7 2.2 -1.7 2.2 -2 0.2 L-0.6 -1",
        "#fdeedd",
      )
      stroke(pen, Path2D("M0 -1 V1.5 M-0.2 -1 L-1.1 1.1 M0.2 -1 L1.1 1.1"), "#dba48c", 0.16)
    })
  }

  starfish =
    Path2D("M166 14 l0.6 2.3 M166 14 l2.4 0.1 M166 14 l0.9 -2.2 M166 14 l-1.9 -1.5 M166 14 l-2 1.3")
  stroke(pen, starfish, "#dd7c5a", 1.0)
}

fn paint_morsels(pen: Pen, scene: Scene) {
  morsels = Path2D()
  for column in first_column..columns {
    if not scene.patches[column].has_morsel or scene.shore.is_covered(column) { continue }

    // They burrow as the sand dries.
    depth = 0.4 + 0.25 * F64(column * 7 % 4) + 1.0 - scene.patches[column].dampness
    add_circle(morsels, Vector { x: F64(column) + 0.5, y: scene.sand[column] - depth }, 0.2)
  }

  fill(pen, morsels, "#ffd0c0")
}

// The sand stays dark for as long as there may be food in it.
fn paint_damp(pen: Pen, edge: Path2D, patches: [Patch]) {
  shade = gradient(pen, Vector {}, Vector { x: F64(columns) }, [])
  for column in first_column..columns by 3 {
    shade.add_color_stop(
      F64(column) / F64(columns),
      "rgb(96 68 44 / {0.17 * patches[column].dampness})",
    )
  }

  pen.stroke_style = shade
  for width in [7.0, 4.4, 2.2] {
    pen.line_width = width
    pen.stroke(edge)
  }
}
