// What a bird does when it has gone too long without feeding.
part of bird

// Beside calm water, a bird that has gone this long without feeding thinks of nothing else.
const longest_fast = 12.0

fn Bird.is_hungry(self) -> Bool { @fasting_time >= longest_fast }

fn Bird.is_waiting_on(self, other: Bird, shore: Shore) -> Bool {
  @is_hungry() and @is_on_dry_sand(shore) and not @is_clear_of(other)
}

// The nearest sand that a hungry bird could walk to and feed on, as far as it knows. It pays the
// others no heed, since they pause between stabs and it can take its turn then.
fn Bird.place_to_feed(self, shore: Shore) -> Column? {
  first = if @left.water is some(water) { water.column + reach + 2 } else { 0 }
  last = if @right.water is some(water) { water.column - reach - 2 } else { grid.columns }
  @nearest_column(column => first <= column <= last and shore.is_fit_to_probe(column, reach))
}

// The nearest that it could fly to, and land on without taking alarm.
fn Bird.feeding_ground(self, shore: Shore) -> Column? {
  @nearest_column(
    column => shore.is_dry_around(column, reach + 2) and shore.is_fit_to_probe(column, reach)
  )
}

fn Bird.nearest_column(self, is_wanted: fn(Column) -> Bool) -> Column? {
  var nearest: Column? = none
  for column in column_at(leftmost)..=column_at(rightmost) {
    invariant nearest is not none
      or every done in column_at(leftmost)..column { not is_wanted(done) }

    if nearest is some(best) and (best - @column()).abs() <= (column - @column()).abs() { break }
    if is_wanted(column) { nearest = column }
  }

  nearest
}
