import ./bird { Activity, Bird }
import ./grid { Column, columns, rows }
import ./liquid { units_per_cell }
import ./scene { Scene }
import ./sea { Sea }
import ./shore { Shore, Side, Spot }
import ./vector { Vector }

// Level sand ten cells up, under two cells of water wherever `is_covered` says.
pub fn flat_shore(is_covered: fn(Int) -> Bool) -> Shore {
  var spots = [Spot { sand: 100, crest: 100, is_covered: false }; columns]
  for column in 0..columns {
    if is_covered(column) {
      spots[column] = Spot { sand: 100, crest: 120, is_covered: true }
    }
  }

  Shore { spots }
}

pub fn with_dune(take shore: Shore, column: Int) -> Shore {
  shore.spots[column] = Spot { sand: 160, crest: 160, is_covered: false }
  shore
}

// Its top is six cells above a flat shore.
pub fn with_castle(take shore: Shore, middle: Int) -> Shore {
  for column in middle - 4..=middle + 4 {
    shore.spots[column] = Spot { sand: 160, crest: 160, is_covered: false, has_castle: true }
  }

  shore
}

// The column that's so far up a beach whose sea is on this side.
pub fn up_from(sea: Side, inland: Int) -> Int {
  if sea == :left { 42 + inland } else { 201 - inland }
}

// A beach that's about as steep as the strand, with castles, and a level sea that comes up to
// `edge`. Those places are all counted inland.
pub fn sloping_shore(sea: Side, edge: Int, castles: [Int]) -> Shore {
  var shore = flat_shore(_ => false)
  for column, edit spot in shore.spots {
    inland = (up_from(sea, 0) - column) * sea.step
    middle = castles.first_where(other => (other - inland).abs() <= 4)
    sand = if middle is some(under) { sand_at(under + 4) + 60 } else { sand_at(inland) }
    is_covered = inland <= edge
    crest = if is_covered { sand_at(edge) + 5 } else { sand }
    spot = Spot { sand, crest, is_covered, has_castle: middle is not none }
  }

  shore
}

fn sand_at(inland: Int) -> Int { 40 + 3 * max(inland - 20, 0) }

// How high a column's water would stand if it all lay on the bed.
pub fn level_at(sea: Sea, column: Column) -> F64 {
  water = sea.water.cells[column * rows..(column + 1) * rows].sum()
  F64(sea.floor_of(column)) + F64(water) / F64(units_per_cell)
}

// How steeply the water falls toward the beach, as it does at the face of a wave that's coming in.
pub fn face_slope(sea: Sea, column: Column) -> F64 {
  (level_at(sea, column - 2) - level_at(sea, column + 2)) / 4.0
}

// Whether a point is drawn blue, by how many of the water's edges are above it.
pub fn is_under_water(scene: Scene, point: Vector) -> Bool {
  var crossings = 0
  for edge in scene.water_edges {
    for i, start in edge {
      end = edge[(i + 1) % edge.size]
      if (start.x <= point.x) == (end.x <= point.x) { continue }
      if start.y + (end.y - start.y) * (point.x - start.x) / (end.x - start.x) > point.y {
        crossings += 1
      }
    }
  }

  crossings % 2 == 1
}

// Given a bird at each 120th of a second, checks that it never turns around three times in a fifth
// of a second, and that no flight is over as soon as that.
pub fn expect_no_dithering(steps: [Bird]) {
  var turns = List<Int>(), took_off = 0
  for step in 1..steps.size {
    (before, now) = (steps[step - 1], steps[step])
    if now.facing != before.facing { turns.push(step) }
    if now.activity == :flying and before.activity != :flying { took_off = step }
    if now.activity != :flying and before.activity == :flying { expect step - took_off > 24 }
  }

  expect every turn in 2..turns.size { turns[turn] - turns[turn - 2] > 24 }
}

// Whether two birds that are each doing one of these things are under so many columns apart.
pub fn has_pair_within(birds: [Bird], gap: F64, activities: [Activity]) -> Bool {
  chosen = birds.filter(bird => activities.has(bird.activity))
  places = chosen.map(bird => bird.position.x)
  any i in 0..places.size {
    any j in 0..i { (places[i] - places[j]).abs() < gap }
  }
}

// Whether a bird is chasing water that it can see going out on this side.
pub fn is_chasing_out(bird: Bird, sea: Side) -> Bool {
  is_going_out = bird.front(sea) is not none and bird.lookout(sea).speed < -2.0
  bird.activity == :chasing and bird.facing == sea and is_going_out
}

// Whether four birds are within two columns of one of them.
pub fn is_piled_up(birds: [Bird]) -> Bool {
  birds.any(bird => birds.count(other => (other.column() - bird.column()).abs() <= 2) >= 4)
}
