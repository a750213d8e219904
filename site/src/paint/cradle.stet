// The windowsill and the cradle that rocks on it, in the room's cells.
import browser
import ./drawing { Pen, apart, dot, fill_shape, stroke, upright_gradient }

const sill = -19.0

pub fn paint_sill(pen: Pen) {
  pen.fill_style =
    upright_gradient(pen, sill - 12.0, sill, [(0.0, "#2b1d1a"), (0.5, "#573625"), (1.0, "#a8703f")])
  pen.fill_rect(-2000, sill - 2000.0, 4000, 2000)

  // The light that comes through the bottle lands on the sill as a blue pool.
  apart(pen, () => {
    pen.translate(-34, sill - 5.0)
    pen.scale(90, 4.5)
    glow = pen.create_radial_gradient(0, 0, 0, 0, 0, 1)
    glow.add_color_stop(0, "rgb(70 180 235 / 0.45)")
    glow.add_color_stop(1, "rgb(70 180 235 / 0)")
    pen.fill_style = glow
    pen.fill_rect(-1, -1, 2, 2)
  })
}

pub fn paint(pen: Pen, tilt: F64) {
  apart(pen, () => {
    pen.rotate(tilt)
    fill_shape(pen, "M-52 5.3 H52 q-1 -3.8 -6 -4.2 L8 -2.6 H-8 L-46 1.1 q-5 0.4 -6 4.2", "#6b4129")
    stroke(pen, Path2D("M-51 4.9 H51"), "#a8703f", 0.7)
  })

  fill_shape(
    pen,
    "M-4.5 1 a4.6 4.6 0 0 0 9 0 C6 -10 10 -17 20 -20 H-20 C-10 -17 -6 -10 -4.5 1",
    "#523020",
  )
  fill_shape(pen, "M-29 -24 v2.4 q0 2 2 2 h54 q2 0 2 -2 v-2.4", "#3f2418")
  stroke(pen, Path2D("M-27 -19.8 H27"), "#8a5833", 0.4)
  dot(pen, 0.0, 0.0, 2.3, "#d9a94e")
  dot(pen, -0.5, 0.6, 0.8, "#fbe7b0")
}
