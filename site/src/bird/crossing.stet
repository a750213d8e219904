// When a bird goes over the castles to the sea, and when it keeps watch on one or rests from them.
part of bird

// A bird waits this long on a castle for the water to go out, which is most of a wave.
const patience = 4.0

// A bird that has turned back on a castle waits this long to try again, if there's surf.
const shelter_time = 1.0

// Otherwise it takes a short rest and a long one by turns. At an even pace, each look could come
// just as a wave stood still at its height, and it would never learn that the sea wasn't calm.
const short_rest = 16.0
const long_rest = 19.5

// Where a bird dashes to, if castles stand between it and the sea. A wave is out for only a few
// seconds, so it can't stroll over them, or wait behind them until it happens to see it go.
fn Bird.place_past_castles(self, shore: Shore, taken: [F64]) -> Int? {
  if @is_probing() or @is_wary() { return none }
  if @place_past_castles_on(@facing, shore, taken) is some(place) { return place }
  @place_past_castles_on(@facing.opposite(), shore, taken)
}

fn Bird.place_past_castles_on(self, side: Side, shore: Shore, taken: [F64]) -> Int? {
  last_castle = try @last_castle(side, shore)
  (lookout, is_under_way) = (@lookout(side), @is_dashing_to(side))
  if not is_under_way and not @would_cross(side, last_castle, shore) { return none }

  // The bold go further, which leaves the nearest sand for the timid.
  wanted = max(last_castle + reach + 1 + max(10 - @temper.margin / 2, 0), 0)
  most = @safe_columns(side, sight_range, shore)
  avoided = taken + shore.castle_places()
  clear = spacing.shortest_dash(@position.x, side, min(wanted, most), most, avoided)

  // With no place to stop yet, it still goes up for a look, or follows a wave as far as it dares.
  is_climbing = is_under_way and last_castle > 0 and not @is_on_castle(shore)
  is_following = lookout.is_ebbing() or (is_under_way and lookout.has_surf())
  distance = clear else if lookout.front is none or is_climbing or is_following { most } else { 0 }
  if distance > 0 { @column() + side.step * distance } else { none }
}

// How far it is to the last column of castle before the water that it sees on one side. That's
// negative if the bird has already passed it.
fn Bird.last_castle(self, side: Side, shore: Shore) -> Int? {
  for distance in reverse -sight_range..=(@front(side)?.distance else grid.columns) {
    if shore.has_castle(@column() + side.step * distance) { return distance }
  }

  none
}

// It goes where it has lately seen a wave. If it has seen none, it goes to water that it sees, or
// where the sand falls away as if there might be some.
fn Bird.would_cross(self, side: Side, last_castle: Int, shore: Shore) -> Bool {
  lookout = @lookout(side)
  is_barred = lookout.water is some(water) and (water.column - @column()) * side.step < last_castle
  if last_castle < 0 or is_barred or lookout.is_put_off() { return false }
  if @has_seen_surf() { return lookout.has_surf() }
  beyond = column_at(@position.x + F64(side.step * (last_castle + reach + 1)))
  lookout.front is not none or shore.downhill_from(beyond) == side
}

// Whether it's too soon to go over a castle to this side again.
fn Lookout.is_put_off(self) -> Bool {
  rest = if @is_rest_long { long_rest } else { short_rest }
  not @is_ebbing() and @since_turning_back < if @has_surf() { shelter_time } else { rest }
}

fn Bird.is_dashing_to(self, side: Side) -> Bool {
  @activity is :scouting | :chasing and @has_goal_on(side)
}

fn Bird.has_goal_on(self, side: Side) -> Bool {
  @goal is some(goal) and (goal - @column()) * side.step > 0
}

// It's only scouting until it has seen the water going out.
fn Bird.gait_to(self, place: Int) -> Activity {
  side: Side = if place < @column() { :left } else { :right }
  is_chasing = @lookout(side).is_ebbing() or (@activity == :chasing and @is_dashing_to(side))
  if is_chasing { :chasing } else { :scouting }
}

// On a castle, a bird watches the water for a while before it will make for a place further inland.
fn Bird.would_keep_watch(self, place: Int, shore: Shore, taken: [F64]) -> Bool {
  side = @worry()?.side else return false
  @is_on_castle(shore)
    and (place - @column()) * side.step < 0
    and not @has_goal_on(side.opposite())
    and (@activity != :watching or @activity_time < patience)
    and taken.all(other => (other - @position.x).abs() >= elbow_room)
}

// In a calm, a bird that has come down from a castle would sooner be crowded than climb it again,
// so long as there's sand to feed on where it is, and no water at its back.
fn Bird.is_resting_from(self, side: Side, shore: Shore) -> Bool {
  lookout = @lookout(side)
  if not lookout.is_put_off() or lookout.has_surf() or @has_goal_on(side) { return false }
  @front(side.opposite()) is none and any back in 0..=@safe_columns(side.opposite(), reach, shore) {
    not shore.has_castle_near(@column() - side.step * back, reach)
  }
}
