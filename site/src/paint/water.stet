// The water and the droplets, in the bottle's cells.
import browser
import ../liquid { Droplet }
import ../scene { Scene }
import ../vector { Vector }
import ./drawing { Pen, add_circle, fill, stroke }

// `swatch` has a pixel for each cell. The browser smooths it as it's stretched over the water.
pub fn paint(pen: Pen, scene: Scene, swatch: OffscreenCanvas) {
  colors = ImageData(Uint8ClampedArray(scene.water_colors), swatch.width, swatch.height)
  swatch.get_context("2d")?.put_image_data(colors, 0, 0)
  pen.fill_style = pen.create_pattern(swatch, "no-repeat") else panic("the swatch has a size")
  body = rounded(scene.water_edges)
  pen.fill(body)
  stroke(pen, body, "rgb(240 255 255 / 0.9)", 0.3)
  flecks = Path2D()
  for fleck in scene.flecks { add_circle(flecks, fleck.position, fleck.radius()) }
  fill(pen, flecks, "rgb(255 255 255 / 0.85)")
  paint_droplets(pen, scene.oil_droplets, "rgb(255 243 208 / 0.72)")
  paint_droplets(pen, scene.water_droplets, "#1a93d2")
}

// Each loop is drawn as a curve through the middles of its sides, which hides the grid.
fn rounded(loops: [List<Vector>]) -> Path2D {
  path = Path2D()
  for points in loops {
    start = (points[points.size - 1] + points[0]) / 2.0
    path.move_to(start.x, start.y)
    for i, point in points {
      end = (point + points[(i + 1) % points.size]) / 2.0
      path.quadratic_curve_to(point.x, point.y, end.x, end.y)
    }

    path.close_path()
  }

  path
}

fn paint_droplets(pen: Pen, droplets: [Droplet], color: Str) {
  (bodies, glints) = (Path2D(), Path2D())
  for droplet in droplets {
    radius = droplet.radius()
    add_circle(bodies, droplet.position, radius)
    add_circle(glints, droplet.position + Vector { x: -0.3, y: 0.35 } * radius, 0.28 * radius)
  }

  fill(pen, bodies, color)
  fill(pen, glints, "rgb(255 255 255 / 0.85)")
}
