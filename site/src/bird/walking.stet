// How a bird turns, moves on foot and hops over a castle.
part of bird

// A bird strolls toward the water, where the food is, unless it's within this many columns of
// alarm. So it potters to and fro just out of harm's way.
const strolling_slack = 4

// If another bird is in its way it turns back from a little further off, so as not to be stuck
// behind that one.
const blocked_slack = 6

// Within this many columns of alarm, it takes no step toward the water at all.
const least_slack = 1

// A hop rises or falls no faster than this, in cells a second.
const hop_speed = 90.0

fn Bird.walk(edit self, worry: Worry?, shore: Shore, others: [Bird], seconds: F64) {
  taken = places_taken(others)
  heading = @heading(worry, shore, taken)
  @turn_to(heading)
  is_moving = @facing == heading and @activity.speed > 0.0 and not @is_held_back(heading, taken)
  if is_moving { @go_forward(@pace_among(others), seconds) }
  @position.y = @footing(shore, is_moving, seconds)
}

// The way that it wants to face. It keeps to one way for the whole of a stroll.
fn Bird.heading(self, worry: Worry?, shore: Shore, taken: [F64]) -> Side {
  is_pausing = @activity == :watching and @activity_time < resolve_time
  if @activity == :feeding or is_pausing { return @facing }
  if @goal is some(goal) {
    return if goal < @column() { :left } else { :right }
  }

  Worry { side, slack } = worry else return shore.downhill_from(@column())
  match @activity {
    :running => side.opposite()
    :strolling if @activity_time > 0.0 => @facing
    :strolling if slack < strolling_slack => side.opposite()
    :strolling if slack < blocked_slack and @is_held_back(side, taken) => side.opposite()
    else => side
  }
}

// Only an alarm makes a bird turn again at once.
fn Bird.turn_to(edit self, side: Side) {
  if side == @facing or (@facing_time < resolve_time and @activity != :running) { return }
  @facing = side
  @facing_time = 0.0
  @has_turned_to_run = @activity == :running
}

// A bird doesn't wander so near to water that it would have to flee, or idly into another bird.
fn Bird.is_held_back(self, side: Side, taken: [F64]) -> Bool {
  if @activity == :running { return false }
  if @slack(side) is some(slack) and slack <= least_slack { return true }
  @activity == :strolling and @goal is none and spacing.is_blocked(@position.x, side, taken)
}

// Birds set off over a castle at one moment from one spot. So one that has another at its heels
// sprints, or they'd go the whole way in a lump.
fn Bird.pace_among(self, others: [Bird]) -> F64 {
  is_pressed = @is_dashing_to(@facing) and others.any(other => {
    lead = (@position.x - other.position.x) * F64(@facing.step)
    other.is_dashing_to(@facing) and 0.0 <= lead < elbow_room
  })

  if is_pressed { Activity.running.speed } else { @activity.speed }
}

fn Bird.go_forward(edit self, pace: F64, seconds: F64) {
  spec has_room = leftmost < old @position.x + F64(old @facing.step) < rightmost
  claim if pace == Activity.running.speed and has_room { @has_gained_ground(old self, seconds) }

  stride = F64(@facing.step) * pace * seconds
  @position.x = (@position.x + stride).clamp(leftmost, rightmost)
}

pub fn Bird.ground(self, shore: Shore) -> F64 { F64(shore.spots[@column()].sand) / 10.0 }

// The lowest that its feet can be after a step. On the move it hops in an arc that clears a
// castle's wall, and if it stops partway it drops back.
fn Bird.footing(self, shore: Shore, is_moving: Bool, seconds: F64) -> F64 {
  ground = @ground(shore)
  if not @is_by_castle(shore) { return ground }
  arc = if is_moving { @arc_over_castles(shore) } else { ground }
  max(arc.clamp(@position.y - hop_speed * seconds, @position.y + hop_speed * seconds), ground)
}

fn Bird.arc_over_castles(self, shore: Shore) -> F64 {
  ground = @ground(shore)
  var highest = ground
  for column in max(@column() - reach, 0)..min(@column() + reach + 1, grid.columns) {
    if not shore.spots[column].has_castle { continue }
    gap = max((F64(column) + 0.5 - @position.x).abs() - 0.5, 0.0) / F64(reach)
    wall = F64(shore.spots[column].sand) / 10.0 - ground
    highest = max(highest, ground + wall * (1.0 - gap * gap))
  }

  highest
}
