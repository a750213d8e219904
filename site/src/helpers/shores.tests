// Made-up shores for birds to stand on, with no sea or beach behind them.
import ../grid { columns }
import ../shore { Shore, Side, Spot }

// Level sand ten cells up, under two cells of water wherever `is_covered` says.
pub fn flat_shore(is_covered: fn(Int) -> Bool) -> Shore {
  var spots = [Spot { sand: 100, crest: 100, is_covered: false }; columns]
  for column in 0..columns {
    if is_covered(column) {
      spots[column] = Spot { sand: 100, crest: 120, is_covered: true }
    }
  }

  Shore { spots }
}

pub fn with_dune(take shore: Shore, column: Int) -> Shore {
  shore.spots[column] = Spot { sand: 160, crest: 160, is_covered: false }
  shore
}

// Its top is six cells above a flat shore.
pub fn with_castle(take shore: Shore, middle: Int) -> Shore {
  for column in middle - 4..=middle + 4 {
    shore.spots[column] = Spot { sand: 160, crest: 160, is_covered: false, has_castle: true }
  }

  shore
}

// The column that's so far up a beach whose sea is on this side.
pub fn up_from(sea: Side, inland: Int) -> Int {
  if sea == :left { 42 + inland } else { 201 - inland }
}

// A beach that's about as steep as the strand, with castles, and a level sea that comes up to
// `edge`. Those places are all counted inland.
pub fn sloping_shore(sea: Side, edge: Int, castles: [Int]) -> Shore {
  var shore = flat_shore(_ => false)
  for column, edit spot in shore.spots {
    inland = (up_from(sea, 0) - column) * sea.step
    middle = castles.first_where(other => (other - inland).abs() <= 4)
    sand = if middle is some(under) { sand_at(under + 4) + 60 } else { sand_at(inland) }
    is_covered = inland <= edge
    crest = if is_covered { sand_at(edge) + 5 } else { sand }
    spot = Spot { sand, crest, is_covered, has_castle: middle is not none }
  }

  shore
}

fn sand_at(inland: Int) -> Int { 40 + 3 * max(inland - 20, 0) }
