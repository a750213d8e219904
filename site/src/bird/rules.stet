// The words that the claims about a bird use, and the rules that compare two birds. None of this
// runs. It has its own figures, so that a slip in the code can't change the rules too.
part of bird

spec fn Bird.sees_too_near(self, side: Side) -> Bool {
  @front(side) is some(front) and front.distance <= @alarm_distance(side)
}

// A wave that it has only just turned to run from is still behind it.
spec fn Bird.has_room_behind(self, side: Side, shore: Shore) -> Bool {
  leftmost + 2.0 <= @position.x <= rightmost - 2.0
    and not @sees_too_near(side.opposite())
    and not (@has_turned_to_run and @facing_time < 0.25 and @facing == side)
    and every behind in 0..=reach { not shore.is_covered(@column() - side.step * behind) }
}

// Whether it has gone unfed for 12 seconds, and there's nowhere to feed that's five columns or more
// short of the water that it has met on each side.
spec fn Bird.is_marooned(self, shore: Shore) -> Bool {
  @fasting_time >= 12.0 and every column in column_at(leftmost)..=column_at(rightmost) {
    not shore.is_fit_to_probe(column, reach)
      or (@left.water is some(water) and column < water.column + 5)
      or (@right.water is some(water) and column > water.column - 5)
  }
}

// The whole rule about running, for a bird that was `before` and has since looked at this shore.
pub spec fn Bird.has_heeded(self, before: Bird, shore: Shore, seconds: F64) -> Bool {
  looked = before.looking(shore, seconds)
  is_too_near = looked.sees_too_near(:left) or looked.sees_too_near(:right)
  is_caught = shore.is_covered(before.column())
  eye = tenths(before.position.y + eye_height)
  @left.front == shore.front_seen(before.column(), eye, :left)
    and @right.front == shore.front_seen(before.column(), eye, :right)
    and identical(@temper, before.temper)
    and match @activity {
      :running => looked.sees_too_near(@facing.opposite())
        and not looked.sees_too_near(@facing)
        and not is_caught
        and @has_gained_ground(before, seconds)
      :flying => is_too_near or is_caught or before.activity == :flying or looked.is_marooned(shore)
      else => not is_too_near and not is_caught
    }
}

// Whether it has moved the way that it faces. The world's steps are well inside these limits.
spec fn Bird.has_gained_ground(self, before: Bird, seconds: F64) -> Bool {
  if not 0.001 <= seconds <= 1.0 { return true }
  if @facing == :right { @position.x > before.position.x } else { @position.x < before.position.x }
}

pub spec fn Bird.is_in_castle(self, shore: Shore) -> Bool {
  shore.spots[@column()].has_castle and @position.y < F64(shore.spots[@column()].sand) / 10.0
}

pub spec fn Bird.is_feeding_clear_of(self, other: Bird) -> Bool {
  if @activity != :feeding or other.activity != :feeding { return true }
  @position.x - other.position.x >= 4.0 or other.position.x - @position.x >= 4.0
}

// Whatever a bird sees on one side, it judges the other just the same.
pub proof fn judges_each_side_alone(bird: Bird, other: Lookout) {
  claim Bird { ..bird, right: other }.alarm_distance(:left) == bird.alarm_distance(:left)
  claim Bird { ..bird, left: other }.alarm_distance(:right) == bird.alarm_distance(:right)
}

// A bird flees at the same step with others about as it would alone, and goes just as far.
pub proof fn escapes_as_if_alone(bird: Bird, shore: Shore, seconds: F64, others: [Bird]) {
  spec among = bird.advanced(shore, seconds, others)
  spec alone = bird.advanced(shore, seconds, [])
  claim if among.activity is :running | :flying or alone.activity is :running | :flying {
    identical(among, alone)
  }
}

spec fn Bird.advanced(self, shore: Shore, seconds: F64, others: [Bird]) -> Bird {
  var bird = self
  bird.advance(shore, seconds, others: others)
  bird
}
