// Paints one frame, from the back to the front.
import browser
import ../camera { Camera, Shot, pivot }
import ../cursor { Cursor }
import ../grid
import ../plot { Plot }
import ../scene { Scene }
import ../vector { Vector }
import ./bottle
import ./birds
import ./castles
import ./cradle
import ./dunes
import ./drawing { Pen, apart }
import ./sand
import ./sight
import ./water

// More pixels than this cost time on a phone, and look no sharper.
const finest_pixel_ratio = 2.0

// What's drawn to help the person, and isn't in the bottle.
pub data Marks { shows_sight: Bool, trowel: Cursor?, outline: Plot? }

// What's made once, and kept from frame to frame.
pub type Painter { swatch: OffscreenCanvas, specks: sand.Specks }

pub fn Painter.new() -> Painter {
  Painter { swatch: OffscreenCanvas(grid.columns, grid.rows), specks: sand.Specks() }
}

pub fn Painter.paint(self, canvas: HTMLCanvasElement, scene: Scene, shot: Shot, marks: Marks) {
  size = Vector { x: F64(canvas.client_width), y: F64(canvas.client_height) }
  if size.x == 0.0 or size.y == 0.0 { return }
  pen = fresh_pen(canvas, size) else return
  camera = Camera(shot, size)
  origin = camera.on_canvas(Vector {})
  pen.transform(camera.scale, 0, 0, -camera.scale, origin.x, origin.y)
  cradle.paint_sill(pen)
  cradle.paint(pen, scene.pose.tilt)

  pen.rotate(scene.pose.tilt)
  pen.translate(scene.pose.offset.x - pivot.x, scene.pose.offset.y - pivot.y)
  bottle.paint_back(pen)
  apart(pen, () => {
    pen.clip(bottle.inside())
    dunes.paint(pen, scene)
    water.paint(pen, scene, @swatch)
    castles.paint(pen, scene)
    sand.paint(pen, scene, @specks)
    castles.paint_fallen_flags(pen, scene)
    if marks.shows_sight { sight.paint(pen, scene) }
    birds.paint(pen, scene)
    if marks.trowel is some(trowel) { sand.paint_trowel(pen, scene, trowel.x) }
    if marks.outline is some(plot) { castles.paint_outline(pen, plot, scene.sand) }
  })

  bottle.paint_front(pen)
}

// Wipes the canvas, and returns a pen that draws on it in CSS pixels.
fn fresh_pen(canvas: HTMLCanvasElement, size: Vector) -> Pen? {
  ratio = min(window.device_pixel_ratio, finest_pixel_ratio)
  (width, height) = ((size.x * ratio).to_int_clamped(), (size.y * ratio).to_int_clamped())
  if canvas.width != width { canvas.width = width }
  if canvas.height != height { canvas.height = height }
  pen = try canvas.get_context("2d")
  pen.set_transform(ratio, 0, 0, ratio, 0, 0)
  pen.clear_rect(0, 0, size.x, size.y)
  pen.line_cap = :round
  pen.line_join = :round
  pen
}
