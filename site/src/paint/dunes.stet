// The scenery behind the beach. It rides on the sand, and the waves and birds take no notice of it.
import browser
import ../grid { column_at }
import ../scene { Scene }
import ./drawing { Pen, apart, dot, fill_shape, stroke }

pub fn paint(pen: Pen, scene: Scene) {
  summit = summit_of(scene.sand)
  apart(pen, () => {
    pen.translate(summit, scene.sand[column_at(summit)] - 0.8)
    paint_lighthouse(pen, scene.seconds)
  })

  for x in [summit - 17.0, summit - 7.5, summit + 5.5] {
    paint_grass(pen, x, scene.sand[column_at(x)] - 0.3, scene.seconds)
  }
}

// An average that favors high ground moves smoothly as the sand is shaped, where a maximum jumps.
fn summit_of(sand: [F64]) -> F64 {
  var moment = 0.0, weight = 0.0
  for column in 62..200 {
    moment += F64(column) * (sand[column] * 0.8).exp()
    weight += (sand[column] * 0.8).exp()
  }

  moment / weight
}

fn paint_lighthouse(pen: Pen, seconds: F64) {
  tower = Path2D("M-2.7 -2 L-1.5 11 H1.5 L2.7 -2")
  stroke(pen, tower, "rgb(90 60 50 / 0.4)", 0.3)
  fill_shape(pen, "M-2.7 -2 L-1.5 11 H1.5 L2.7 -2", "#fffaf0")
  fill_shape(pen, "M-2.29 2.4 H2.29 L2.07 4.8 H-2.07 M-1.85 7.2 H1.85 L1.63 9.6 H-1.63", "#d9604c")
  fill_shape(pen, "M0.9 -2 L0.6 11 H1.5 L2.7 -2", "rgb(70 50 70 / 0.14)")
  dot(pen, 0.0, 12.5, 3.0 + 0.8 * (seconds * 1.4).sin(), "rgb(255 226 130 / 0.35)")
  fill_shape(pen, "M-1.05 11 h2.1 v2.5 h-2.1", "#ffd45e")
  fill_shape(pen, "M-2.1 10.9 h4.2 v0.55 h-4.2 M-1.7 13.4 L0 15.2 L1.7 13.4", "#54434a")
}

fn paint_grass(pen: Pen, x: F64, y: F64, seconds: F64) {
  blades = Path2D()
  for blade in -3..=3 {
    lean = F64(blade) * 0.75 + 0.4 * (seconds * 1.1 + x).sin()
    height = 4.6 - 0.5 * F64(blade.abs()) + 0.5 * F64(blade.floor_mod(2))
    blades.move_to(x + F64(blade) * 0.15, y)
    blades.quadratic_curve_to(x + lean * 0.3, y + height * 0.7, x + lean, y + height)
  }

  stroke(pen, blades, "#86a05e", 0.22)
}
