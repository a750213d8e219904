// How a bird keeps clear of the others, and where it can safely step aside to.
part of bird

// This is enough columns to get past all four of the other birds.
const furthest_aside = 25

// This is enough to get past three castles as well, and the sand beside them where it can't feed.
const furthest_past_castles = furthest_aside + 45

pub fn Bird.has_room_to_feed(self, others: [Bird]) -> Bool {
  others.all(other => other.activity != :feeding or @is_clear_of(other))
}

fn Bird.is_clear_of(self, other: Bird) -> Bool {
  @position.x - other.position.x >= elbow_room or other.position.x - @position.x >= elbow_room
}

// Where the others stand, or are stepping aside to. Those that are in a hurry will pass.
fn places_taken(others: [Bird]) -> List<F64> {
  others
    .filter(other => other.activity is :watching | :feeding | :strolling)
    .map(other => if other.goal is some(column) { F64(column) + 0.5 } else { other.position.x })
}

// It can't feed by a castle, so it keeps clear of those too, unless it's on one with a wave to
// watch.
fn Bird.places_avoided(self, shore: Shore, taken: [F64]) -> List<F64> {
  is_lookout = @is_on_castle(shore) and @is_wary()
  if is_lookout { taken } else { taken + shore.castle_places() }
}

// Safe sand that's clearer of the others. It keeps to one that it has chosen, while that's safe.
fn Bird.place_aside(self, shore: Shore, taken: [F64]) -> Int? {
  room = Room { left: @room_aside(:left, shore), right: @room_aside(:right, shore) }
  avoided = @places_avoided(shore, taken)
  clearer = try spacing.clearer_column(@position.x, @facing, room, avoided)
  goal = @goal else return clearer
  if goal != @column() and -room.left <= goal - @column() <= room.right { goal } else { clearer }
}

fn Bird.room_aside(self, side: Side, shore: Shore) -> Int {
  has_castles = shore.spots.any(spot => spot.has_castle)
  room =
    @safe_columns(side, if has_castles { furthest_past_castles } else { furthest_aside }, shore)
  if not @is_resting_from(side, shore) { return room }
  for distance in 1..=room {
    if shore.has_castle(@column() + side.step * distance) { return distance - 1 }
  }

  room
}

// How far it could step aside, on dry sand, without coming to be alarmed or going to meet a wave.
fn Bird.safe_columns(self, side: Side, most: Int, shore: Shore) -> Int {
  if @is_wary_of(side) { return 0 }
  var furthest = most
  if @lookout(side).water is some(water) {
    furthest = ((water.column - @column()) * side.step - @alarm_distance(side) - 1).clamp(0, most)
  }

  // From a castle on, it goes only by the water that it knows of.
  var has_met_castle = any ahead in 0..=reach { shore.has_castle(@column() + side.step * ahead) }
  for distance in 1..=furthest {
    column = @column() + side.step * distance
    bill = column + side.step * reach
    has_met_castle = has_met_castle or shore.has_castle(bill)
    is_on_beach = column_at(leftmost) <= column <= column_at(rightmost)
    if not is_on_beach or (shore.is_covered(bill) and not has_met_castle) { return distance - 1 }
  }

  furthest
}
