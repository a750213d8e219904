// How a bird flies, and where it lands.
part of bird

// A bird in the air makes for a refuge. If there's none, it flies to and fro above the waves.
fn Bird.fly(edit self, shore: Shore, seconds: F64) {
  gap = @refuge(shore).map(column => column - @column())
  var heading = @facing
  if gap is some(columns) {
    if columns != 0 {
      heading = if columns < 0 { :left } else { :right }
    }
  } else if @position.x >= rightmost - F64(@temper.margin) {
    heading = :left
  } else if @position.x <= rightmost - 30.0 - 2.5 * F64(@temper.margin) {
    heading = :right
  }

  // It hovers until it can turn.
  @turn_to(heading)
  is_moving = @facing == heading and gap != 0
  if is_moving { @go_forward(@activity.speed, seconds) }
  is_landing = gap is some(columns) and columns.abs() <= reach
  climb = if is_landing { -13.0 } else { @climb_over_waves(shore) }
  ceiling = glass.top_at(@position.x) - 7.0
  @position.y =
    max(min(@position.y + climb * seconds, ceiling), @footing(shore, is_moving, seconds))
}

// The nearest sand where a bird would feel safe. It takes a stretch of under 19 columns only if
// there's nothing better, or hunger drives it there.
fn Bird.refuge(self, shore: Shore) -> Column? {
  if @place_to_land_hungry(shore) is some(column) { return column }
  (first, last) = (column_at(leftmost), column_at(rightmost))
  (left, right) = (@alarm_distance(:left) + 1, @alarm_distance(:right) + 1)
  roomy = shore.nearest_dry(@column(), max(left, 9), max(right, 9), first, last)
  roomy else shore.nearest_dry(@column(), left, right, first, last)
}

fn Bird.climb_over_waves(self, shore: Shore) -> F64 {
  cruising = F64(shore.highest_crest_near(@column())) / 10.0 + 3.0 + F64(@temper.margin) / 5.0
  (6.0 * (cruising - @position.y)).clamp(-6.0, 30.0)
}

fn Bird.has_landed(self, shore: Shore) -> Bool {
  @activity_time >= resolve_time and tenths(@position.y) <= shore.spots[@column()].sand + 2
}
