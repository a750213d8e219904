type Across = Int where -20 <= it <= 230
type Height = Int where -20 <= it <= 90

fn is_sound(beach: Beach) -> Bool {
  area_under(beach.heights).is_near(sand_area, 0.01)
    and every column in 0..columns { lowest[column] - 1e-9 <= beach.heights[column] <= 47.0 }
}

test "every ready-made beach has the same amount of sand" {
  expect is_sound(Beach(each(Shape.strand, Shape.bank, Shape.sandbar, Shape.island)))
}

test "shaping keeps the sand's amount, and keeps it inside the glass" (
  shape: Shape,
  strokes: [(Across, Height); 3],
) {
  var beach = Beach(shape)
  for (x, y) in strokes {
    for _ in 0..10 { beach.pull_toward(Vector { x: F64(x), y: F64(y) }) }
    expect is_sound(beach)
  }
}

test "sand rises to a finger, and the rest of the beach sinks to pay for it" {
  var beach = Beach(:strand)
  dune = beach.height_at(195.0)
  for _ in 0..200 { beach.pull_toward(Vector { x: 100.0, y: 24.0 }) }
  expect beach.height_at(100.0).is_near(24.0, 1.5)
  expect beach.height_at(195.0) < dune - 1.0
}

test "a beach drifts into another shape, and no sand is lost on the way" {
  var beach = Beach(:strand)
  island = Beach(:island)
  while not beach.drift_toward(island) { expect is_sound(beach) }
  expect beach.height_at(200.0).is_near(island.height_at(200.0), 1e-9)
}
