// What a bird does when it has nothing to flee.
part of bird

// What a bird that has nothing to flee does, given the sand that it's on and the other birds. A
// hungry one goes straight to feed, and the others let it have its turn.
fn Bird.activity_at_ease(self, shore: Shore, others: [Bird]) -> Activity {
  claim result is not :running | :flying
  claim if result == :feeding { @is_on_dry_sand(shore) and @has_room_to_feed(others) }

  if @is_hungry() {
    if @is_on_dry_sand(shore) {
      return if @has_room_to_feed(others) { :feeding } else { :watching }
    }

    if @place_to_feed(shore) is not none { return :strolling }
  }

  taken = places_taken(others)
  if @place_past_castles(shore, taken) is some(place) { return @gait_to(place) }
  pastime = if shore.is_dry_around(@column(), reach) { @pastime(shore, taken) } else { :watching }

  // It doesn't stop on top of another bird or by a castle, but once it's feeding it holds its
  // ground.
  is_stopping = pastime == :watching or (pastime == :feeding and @activity != :feeding)
  if is_stopping and @place_aside(shore, taken) is some(place) {
    return if @would_keep_watch(place, shore, taken) { :watching } else { :strolling }
  }

  if pastime != :feeding { return pastime }
  if @is_on_dry_sand(shore) {
    is_its_turn = @activity == :feeding or not others.any(other => other.is_waiting_on(self, shore))
    return if is_its_turn and @has_room_to_feed(others) { :feeding } else { :watching }
  }

  // There's nothing to probe for in bare glass or a castle, so it paces about.
  if @activity == :strolling { :watching } else { :strolling }
}

// What a bird does while it feels safe.
fn Bird.pastime(self, shore: Shore, taken: [F64]) -> Activity {
  claim result is not :running | :flying

  if @is_probing() { return :feeding }

  // It goes after a wave in short dashes, with a stab at the sand between them.
  if @activity == :chasing and @activity_time > 1.2 * @temper.probe_time { return :feeding }
  if @is_wary_of(:left) or @is_wary_of(:right) { return :watching }
  if @worry() is some(worry) {
    lookout = @lookout(worry.side)
    is_spent = lookout.speed < 2.0 and not lookout.is_lying_in_wait(worry.side, shore)
    avoided = @places_avoided(shore, taken)
    dash = spacing.longest_dash(@position.x, worry.side, worry.slack - 2, avoided)
    worth_chasing = if @activity == :chasing { 0 } else { 5 }

    // A short dash would end on top of any castle that's in the way.
    is_open = not (@last_castle(worry.side, shore) is some(distance) and distance >= 0)

    // One that's stepping aside feeds before it chases again, or it could go to and fro unfed.
    if is_spent and is_open and dash > worth_chasing and @goal is none { return :chasing }
  }

  match @activity {
    :feeding => :strolling
    :strolling if @activity_time < 0.3 * @temper.probe_time => :strolling
    :running | :flying => :watching
    :watching if @activity_time < 0.3 => :watching
    else => :feeding
  }
}

fn Bird.is_probing(self) -> Bool {
  @activity == :feeding and @activity_time < @temper.probe_time
}

// Whether it's still water whose near edge is under a brow. A bird that chased that would be
// startled back from the brow, over and over.
fn Lookout.is_lying_in_wait(self, side: Side, shore: Shore) -> Bool {
  @speed.abs() < 0.1 and @front is some(front) and shore.is_covered(front.column - side.step)
}
