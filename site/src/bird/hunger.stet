// The whole rule of hunger. A bird that has gone too long without feeding, beside a calm sea:
// - puts up with calm water as near as any bird can;
// - forgets no water that it has met;
// - walks to the nearest sand where it can feed, or flies there if that water bars its way;
// - and has the next turn to feed, if there isn't room for all.
part of bird

// Beside calm water, a bird that has gone this long without feeding thinks of nothing else.
const longest_fast = 12.0

// It keeps this many columns from calm water, since any nearer would alarm it even then.
const hungry_margin = reach + 2

fn Bird.is_hungry(self) -> Bool { @fasting_time >= longest_fast }

// Surf doesn't count toward a fast, since each wave gives it a new chance.
fn Bird.grow_hungry(edit self, seconds: F64) {
  is_fasting = @activity != :feeding and not @has_seen_surf()
  @fasting_time = if is_fasting { @fasting_time + seconds } else { 0.0 }
  if @is_hungry() { @tolerance = 1.0 }
}

// If it forgot, it would set off again for sand that it has already found to be cut off.
fn Bird.is_too_hungry_to_forget(self) -> Bool { @is_hungry() }

// It's none if the bird isn't hungry, or has nowhere to go.
fn Bird.plan_for_hunger(self, shore: Shore, others: [Bird]) -> Plan? {
  if not @is_hungry() { return none }
  place = @place_to_feed(shore)
  if place is none and @place_to_land_hungry(shore) is not none {
    return Plan { activity: :flying }
  }

  if not @is_on_dry_sand(shore) { return Plan { activity: :strolling, goal: try place } }
  Plan { activity: if @has_room_to_feed(others) { :feeding } else { :watching } }
}

// A bird doesn't start to feed where it would keep a hungry one waiting.
fn Bird.gives_way_to_hunger(self, shore: Shore, others: [Bird]) -> Bool {
  @activity != :feeding and others.any(other => {
    other.is_hungry() and other.is_on_dry_sand(shore) and not other.is_clear_of(self)
  })
}

// The nearest sand that a hungry bird could walk to and feed on, as far as it knows. It pays the
// others no heed, since they pause between stabs and it can take its turn then.
fn Bird.place_to_feed(self, shore: Shore) -> Column? {
  first = if @left.water is some(water) { water.column + hungry_margin } else { 0 }
  last = if @right.water is some(water) { water.column - hungry_margin } else { grid.columns }
  @nearest_column(column => first <= column <= last and shore.is_fit_to_probe(column, reach))
}

// The nearest that it could fly to, and land on without taking alarm. It's none unless it's hungry.
fn Bird.place_to_land_hungry(self, shore: Shore) -> Column? {
  if not @is_hungry() { return none }
  @nearest_column(
    column => shore.is_dry_around(column, hungry_margin) and shore.is_fit_to_probe(column, reach)
  )
}

fn Bird.nearest_column(self, is_wanted: fn(Column) -> Bool) -> Column? {
  var nearest: Column? = none
  for column in column_at(leftmost)..=column_at(rightmost) {
    invariant nearest is not none
      or every done in column_at(leftmost)..column { not is_wanted(done) }

    if nearest is some(best) and (best - @column()).abs() <= (column - @column()).abs() { break }
    if is_wanted(column) { nearest = column }
  }

  nearest
}
