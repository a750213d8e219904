import ./grid { columns }
import ./shore { Shore, Spot }

// Level sand ten cells up, under two cells of water wherever `is_covered` says.
pub fn flat_shore(is_covered: fn(Int) -> Bool) -> Shore {
  var spots = [Spot { sand: 100, crest: 100, is_covered: false }; columns]
  for column in 0..columns {
    if is_covered(column) {
      spots[column] = Spot { sand: 100, crest: 120, is_covered: true }
    }
  }

  Shore { spots }
}

pub fn with_dune(take shore: Shore, column: Int) -> Shore {
  shore.spots[column] = Spot { sand: 160, crest: 160, is_covered: false }
  shore
}
