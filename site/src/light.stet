// The color of the water in each cell. Light comes in from the oil, so the water glows wherever
// it's thin, as at the lip of a wave, and it's dark in the deep.
import ./grid { across, cell_at, cell_count, columns, rows, up }

data Color { red: F64, green: F64, blue: F64 }
Color is vector

const thinnest = Color { red: 78.0, green: 212.0, blue: 232.0 }
const shallow = Color { red: 18.0, green: 146.0, blue: 212.0 }
const deepest = Color { red: 6.0, green: 44.0, blue: 122.0 }

// No light gets further than this many cells.
const darkness = 30.0

// Red, green, blue and alpha for each cell, a row at a time from the bottom.
pub fn water_colors(wetness: [F64], is_open: [Bool]) -> List<u8> {
  depths = distances_from_oil(wetness, is_open)
  var pixels = List<u8>()
  for row in 0..rows {
    for column in 0..columns {
      color = color_at(max(depths[cell_at(column, row)], 0.0))
      pixels.extend([byte(color.red), byte(color.green), byte(color.blue), 255])
    }
  }

  pixels
}

fn byte(value: F64) -> u8 { u8(value.to_int_clamped(0, 255)) }

fn color_at(depth: F64) -> Color {
  lit = 1.0 - depth / darkness
  body = deepest + (shallow - deepest) * lit * lit
  body + (thinnest - body) / (1.0 + 0.3 * depth * depth)
}

// One sweep each way, in which each cell takes the best route through the neighbors before it.
fn distances_from_oil(wetness: [F64], is_open: [Bool]) -> List<F64> {
  var distances = List.filled_by(cell_count, cell => {
    if is_open[cell] { first_distance(wetness[cell]) } else { darkness }
  })

  for column in 1..columns {
    for row in 1..rows - 1 { shorten(edit distances, cell_at(column, row), -1) }
  }

  for column in reverse 0..columns - 1 {
    for row in reverse 1..rows - 1 { shorten(edit distances, cell_at(column, row), 1) }
  }

  distances
}

// Near the boundary, a cell's wetness says just how far inside it is. In the oil that's negative.
fn first_distance(wetness: F64) -> F64 {
  if wetness <= 0.12 { return -1.0 }
  if wetness >= 0.9 { return darkness }
  0.5 * (wetness / (1.0 - wetness)).ln()
}

inline fn shorten(edit distances: List<F64>, cell: Int, way: Int) {
  beside = cell + way * across
  straight = min(distances[cell + way * up], distances[beside]) + 1.0
  slanting = min(distances[beside - up], distances[beside + up]) + 1.41
  distances[cell] = min(distances[cell], min(straight, slanting))
}

test "the water darkens steadily with depth" {
  wetness = List.filled_by(cell_count, cell => if cell % rows < 30 { 1.0 } else { 0.0 })
  pixels = water_colors(wetness, List.filled(cell_count, true))
  greens = List.filled_by(30, row => pixels[(row * columns + 100) * 4 + 1])
  expect greens == greens.sorted() and greens[0] < 50 and greens[29] > 180
}
