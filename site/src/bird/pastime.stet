// What a bird does when it has nothing to flee, and hunger isn't driving it.
part of bird

// A bird goes after a wave in dashes, with a stab at the sand between them, and it takes a few
// steps between other stabs. These last so many times its own probe time, so the flock doesn't keep
// step.
const dash_in_probes = 1.2
const stroll_in_probes = 0.3

// A bird that has stopped looks about for this long before it puts its head down.
const glance_time = 0.3

// A wave that's coming slower than this, in columns a second, is spent, and is safe to follow.
const spent_speed = 2.0

// Water that's slower than this isn't moving at all.
const still_speed = 0.1

// A chase ends this many columns short of alarm, or the least ripple would turn it into a run.
const chasing_slack = 2

// It takes more columns than this to start a chase, though any will keep one going. Otherwise a
// bird would dash after every ripple.
const shortest_chase = 5

// It crosses any castles that are between it and the sea. Otherwise it follows its pastime, as far
// as the sand that it's on and the other birds allow.
fn Bird.plan_at_ease(self, shore: Shore, others: [Bird]) -> Plan {
  claim result.activity is not :running | :flying
  claim if result.activity == :feeding { @is_on_dry_sand(shore) and @has_room_to_feed(others) }

  taken = places_taken(others)
  if @place_past_castles(shore, taken) is some(goal) {
    return Plan { activity: @gait_to(goal), goal }
  }

  pastime = if shore.is_dry_around(@column(), reach) { @pastime(shore, taken) } else { :watching }
  activity = if pastime == :feeding { @try_to_feed(shore, others) } else { pastime }

  // It doesn't stop on top of another bird or by a castle, but once it's feeding it holds its
  // ground.
  is_stopping = pastime == :watching or (pastime == :feeding and @activity != :feeding)
  if not is_stopping and activity != :strolling { return Plan { activity } }
  goal = @place_aside(shore, taken) else return Plan { activity }
  if is_stopping and @would_keep_watch(goal, shore, taken) { return Plan { activity: :watching } }
  Plan { activity: :strolling, goal }
}

// What a bird does if it would like to feed where it is.
fn Bird.try_to_feed(self, shore: Shore, others: [Bird]) -> Activity {
  if @is_on_dry_sand(shore) {
    is_its_turn = @has_room_to_feed(others) and not @gives_way_to_hunger(shore, others)
    return if is_its_turn { :feeding } else { :watching }
  }

  // There's nothing to probe for in bare glass or a castle, so it paces about.
  if @activity == :strolling { :watching } else { :strolling }
}

// What a bird does while it feels safe.
fn Bird.pastime(self, shore: Shore, taken: [F64]) -> Activity {
  claim result is not :running | :flying

  is_dash_over = @activity == :chasing and @activity_time > dash_in_probes * @temper.probe_time
  if @is_probing() or is_dash_over { return :feeding }
  if @is_wary() { return :watching }
  if @would_chase(shore, taken) { return :chasing }
  match @activity {
    :feeding => :strolling
    :strolling if @activity_time < stroll_in_probes * @temper.probe_time => :strolling
    :running | :flying => :watching
    :watching if @activity_time < glance_time => :watching
    else => :feeding
  }
}

fn Bird.would_chase(self, shore: Shore, taken: [F64]) -> Bool {
  Worry { side, slack } = @worry() else return false
  lookout = @lookout(side)
  is_spent = lookout.speed < spent_speed and not lookout.is_lying_in_wait(side, shore)
  avoided = @places_avoided(shore, taken)
  dash = spacing.longest_dash(@position.x, side, slack - chasing_slack, avoided)
  is_worth_it = dash > if @activity == :chasing { 0 } else { shortest_chase }

  // A short dash would end on top of any castle that's in the way.
  is_open = not (@last_castle(side, shore) is some(distance) and distance >= 0)

  // One that's stepping aside feeds before it chases again, or it could go to and fro unfed.
  is_spent and is_open and is_worth_it and @goal is none
}

fn Bird.is_probing(self) -> Bool {
  @activity == :feeding and @activity_time < @temper.probe_time
}

// Whether it's still water whose near edge is under a brow. A bird that chased that would be
// startled back from the brow, over and over.
fn Lookout.is_lying_in_wait(self, side: Side, shore: Shore) -> Bool {
  @speed.abs() < still_speed
    and @front is some(front)
    and shore.is_covered(front.column - side.step)
}
