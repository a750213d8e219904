// The ground that a new castle would stand on, and whether it may.
import ./beach { Beach, base_column, first_sandy_column, tallest_dune }
import ./castle { Flag, wing }
import ./shore { Shore }

pub table Refusal | hint: Str {
  too_many        | "No more for now: three castles are standing."
  under_water     | "Not there: water covers some of that sand."
  no_clear_sand   | "Not on bare glass, off the beach or on another castle."
  too_high        | "Too high there: its top would be above height 47."
}

// The middle column is the pointer's, so it may be outside the bottle.
pub data Plot { middle: Int, top: F64, refusal: Refusal? }

pub fn Plot.new(middle: Int, beach: Beach, shore: Shore) -> Plot {
  top = castle.top_for(middle, beach.heights)
  Plot { middle, top, refusal: first_refusal(middle, top, beach, shore) }
}

fn first_refusal(middle: Int, top: F64, beach: Beach, shore: Shore) -> Refusal? {
  (first, last) = (middle - wing, middle + wing)
  if beach.castles.size >= Flag.all.size { return :too_many }
  if any column in first..=last { shore.is_covered(column) } { return :under_water }
  if first < first_sandy_column or last >= base_column { return :no_clear_sand }
  if not shore.is_sandy_around(middle, wing) or shore.has_castle_near(middle, wing) {
    return :no_clear_sand
  }

  if top > tallest_dune { :too_high } else { none }
}
