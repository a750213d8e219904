// The beach, in the bottle's cells.
import browser
import random
import ../grid { columns }
import ../scene { Scene }
import ../vector { Vector }
import ./drawing { Pen, apart, fill, gradient, line_through, stroke, upright_gradient }

const first_column = 40

pub data Grains { dark: Path2D, light: Path2D }

pub fn Grains.new() -> Grains {
  var rng = random.new(7)
  grains = Grains { dark: Path2D(), light: Path2D() }
  for _ in 0..450 {
    for shade in [grains.dark, grains.light] {
      shade.rect(42.0 + 164.0 * rng.float(), 2.0 + 45.0 * rng.float(), 0.3, 0.3)
    }
  }

  grains
}

pub fn paint(pen: Pen, scene: Scene, grains: Grains) {
  var surface = List<Vector>()
  for column in first_column..columns by 2 {
    surface.push(Vector { x: F64(column) + 0.5, y: scene.sand[column] })
  }

  edge = line_through(surface)
  body = line_through(surface + [Vector { x: F64(columns) }, Vector { x: F64(first_column) }])
  pen.fill_style =
    upright_gradient(pen, 0.0, 44.0, [(0.0, "#c08f56"), (0.5, "#e2bb80"), (1.0, "#f3d9a4")])
  pen.fill(body)
  apart(pen, () => {
    pen.clip(body)
    paint_layers(pen, surface)
    fill(pen, grains.dark, "rgb(110 70 30 / 0.4)")
    fill(pen, grains.light, "rgb(255 250 235 / 0.6)")
    paint_damp(pen, edge, scene.dampness)
  })

  stroke(pen, edge, "rgb(150 108 60 / 0.6)", 0.25)
}

fn paint_layers(pen: Pen, surface: [Vector]) {
  for share in [0.25, 0.5, 0.74] {
    layer = surface.map(point => {
      Vector { x: point.x, y: point.y * share + 0.6 * (point.x * 0.11 + share * 20.0).sin() }
    })

    stroke(pen, line_through(layer), "rgb(140 92 40 / 0.1)", 4.0 - 3.0 * share)
  }
}

// The sand stays dark for as long as there may be food in it.
fn paint_damp(pen: Pen, edge: Path2D, dampness: [F64]) {
  shade = gradient(pen, Vector {}, Vector { x: F64(columns) }, [])
  for column in first_column..columns by 3 {
    shade.add_color_stop(F64(column) / F64(columns), "rgb(96 68 44 / {0.17 * dampness[column]})")
  }

  pen.stroke_style = shade
  for width in [7.0, 4.4, 2.2] {
    pen.line_width = width
    pen.stroke(edge)
  }
}
