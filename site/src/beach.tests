type Across = Int where -20 <= it <= 230
type Height = Int where -20 <= it <= 90

fn tops_of(beach: Beach) -> List<F64> { List.filled_by(columns, column => beach.top_of(column)) }

fn is_sound(beach: Beach) -> Bool {
  area_under(tops_of(beach)).is_near(sand_area, 0.01) and every column in 0..columns {
    lowest[column] - 1e-9 <= beach.heights[column] <= beach.top_of(column) <= 47.0
  }
}

test "every ready-made beach has the same amount of sand" {
  expect is_sound(Beach(each(Shape.strand, Shape.bank, Shape.sandbar, Shape.island)))
}

test "shaping keeps the sand's amount, and keeps it inside the glass" (
  shape: Shape,
  strokes: [(Across, Height); 3],
) {
  var beach = Beach(shape)
  for (x, y) in strokes {
    for _ in 0..10 { beach.pull_toward(Vector { x: F64(x), y: F64(y) }) }
    expect is_sound(beach)
  }
}

test "sand rises to a finger, and the rest of the beach sinks to pay for it" {
  var beach = Beach(:strand)
  dune = beach.height_at(195.0)
  for _ in 0..200 { beach.pull_toward(Vector { x: 100.0, y: 24.0 }) }
  expect beach.height_at(100.0).is_near(24.0, 1.5)
  expect beach.height_at(195.0) < dune - 1.0
}

test "a beach drifts into another shape, and no sand is lost on the way" {
  var beach = Beach(:strand)
  island = Beach(:island)
  while not beach.drift_toward(island) { expect is_sound(beach) }
  expect beach.height_at(200.0).is_near(island.height_at(200.0), 1e-9)
}

// The glass itself is steeper, outside these columns.
fn steepest_of(beach: Beach) -> F64 {
  List.filled_by(160, i => (beach.heights[i + 43] - beach.heights[i + 42]).abs()).max() else 0.0
}

fn with_castles(shape: Shape, middles: [Int]) -> Beach {
  var beach = Beach(shape)
  for middle in middles { beach.build(middle) }
  beach
}

fn middles_of(beach: Beach) -> List<Int> { beach.castles.map(castle => castle.middle) }

test "a castle is flat, 9 wide and 6 above the highest sand, and the rest of the beach pays" {
  (before, beach) = (Beach(:strand), with_castles(:strand, [165]))
  expect is_sound(beach) and steepest_of(beach) <= 0.75 + 1e-9
  for column in 100..206 {
    expect beach.has_castle(column) == (161 <= column <= 169)
    if beach.has_castle(column) {
      expect beach.top_of(column).is_near(before.heights[169] + 6.0, 1e-4)
    } else {
      expect 0.3 < before.heights[column] - beach.top_of(column) < 0.6
    }
  }
}

test "a levelled castle leaves a mound, and moves neither its neighbor nor the far sand" {
  var beach = with_castles(:strand, [165, 174])
  before = copy beach
  beach.level(castle => castle.middle == 165)
  expect middles_of(beach) == [174] and is_sound(beach) and steepest_of(beach) <= 0.75 + 1e-9
  expect beach.heights[162] > before.heights[162] + 3.0
  for column in 0..columns {
    expect beach.heights[column] >= before.heights[column]
    if 170 <= column <= 178 or (column - 165).abs() > 25 {
      expect beach.top_of(column) == before.top_of(column)
    }
  }
}

test "a finger levels a castle just when it's in one of its columns" {
  var beach = with_castles(:strand, [165])
  x = each(160.99, 161.0, 169.99, 170.0)
  beach.pull_toward(Vector { x, y: 30.0 })
  expect beach.castles.is_empty() == (161.0 <= x < 170.0) and is_sound(beach)
}

test "a castle rides up whole on sand that's heaped beside it, until its top passes 47" {
  var beach = with_castles(:strand, [165]), top = 0.0
  built = copy beach.castles
  while not beach.castles.is_empty() {
    expect beach.castles == built and is_sound(beach)
    top = beach.top_of(169)
    beach.pull_toward(Vector { x: 172.0, y: 60.0 })
  }

  expect 46.4 < top <= 47.0 and is_sound(beach)
}

test "a castle that's built while the beach is drifting rides along, and no sand is made" {
  var beach = with_castles(:strand, [160])
  goal = Beach(each(Shape.bank, Shape.island))
  while not beach.drift_toward(goal) { expect is_sound(beach) }
  expect is_sound(beach) and beach.heights[150].is_near(goal.heights[150], 1.0)
}

test "castles sink with a beach that's too steep to give sand from anywhere else" {
  heights = List.filled_by(columns, column => {
    max(lowest[column], min(41.9, 52.0 - 0.75 * F64((column - 130).abs())))
  })

  var beach = Beach { heights }
  beach.rebalance()
  for middle in [121, 139, 130] { beach.build(middle) }
  expect area_under(tops_of(beach)).is_near(sand_area, 0.01)
}

type Middle = Int where 50 <= it <= 200
type Move = build(Middle) | stroke(Across, Height) | level_all | strike(u16, Bool)

test "building, shaping, wearing and levelling keep the sand's amount" (
  shape: Shape,
  moves: [Move; 8],
) {
  var beach = Beach(shape)
  for move in moves {
    match move {
      :build(middle) => {
        is_free = every column in middle - 4..=middle + 4 { not beach.has_castle(column) }
        is_low = castle.top_for(middle, beach.heights) <= 47.0
        if is_free and is_low and beach.castles.size < 3 { beach.build(middle) }
      }
      :stroke(x, y) => {
        for _ in 0..10 { beach.pull_toward(Vector { x: F64(x), y: F64(y) }) }
      }
      :strike(force, is_from_left) => {
        before = copy beach
        beach.weather(before.castles.map(castle => {
          (column, inward) = if is_from_left { (castle.first(), 1) } else { (castle.last(), -1) }
          [Blow { column, inward, grains: 4 * Int(force) + 1 }]
        }))

        // No ordinary sand is taken away, and no castle that's still standing is lifted.
        for column, height in beach.heights {
          expect height >= before.heights[column] - 1e-9
          expect not beach.has_castle(column) or height == before.heights[column]
        }

        expect steepest_of(beach) <= max(steepest_of(before), 0.75) + 1e-9
      }
      :level_all => {
        steepest = max(steepest_of(beach), 0.75)
        beach.level_all()
        expect beach.castles.is_empty() and steepest_of(beach) <= steepest + 1e-9
      }
    }

    expect is_sound(beach)
  }
}
