// What a bird remembers of water that it can no longer see.
part of bird

// In a calm, a bird keeps in mind for this long some water that it can no longer see. That's less
// than a rest, so it's free to go and look again.
const water_memory = 15.0

// A column of water that a bird has seen, or had within reach of its bill, so many seconds ago.
pub data Sighting { column: Int, age: F64 = 0.0 }

// Without its memory, a bird would set off for sand that's under a hidden puddle, turn back at the
// sight of that, and set off again as soon as it was out of sight.
fn Bird.nearest_water(
  self,
  side: Side,
  front: Front?,
  recalled: Sighting?,
  shore: Shore,
  seconds: F64,
) -> Sighting? {
  var column = front?.column
  for distance in reverse 0..=reach {
    beside = @column() + side.step * distance
    if shore.is_covered(beside) { column = beside }
  }

  if recalled is some(earlier)
      and not (column is some(now) and (now - earlier.column) * side.step <= 0) {
    return Sighting { ..earlier, age: earlier.age + seconds }
  }

  Sighting { column: try column }
}

// Waves move the water, and a flight may end on other sand. Nor does it go on believing in water
// that it has just watched go. `moved` is the front as it now looks from where the bird last was.
fn Bird.recollection(self, side: Side, moved: Front?) -> Sighting? {
  if @has_seen_surf() or @activity == :flying { return none }
  water = try @lookout(side).water
  has_gone = @front(side)?.column == water.column and moved?.column != water.column
  is_in_mind = water.age < water_memory or @is_too_hungry_to_forget()
  if is_in_mind and not has_gone { water } else { none }
}
