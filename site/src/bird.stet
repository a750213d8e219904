// One sandpiper. It looks, then it decides, and then it moves. Times are in seconds.
import ./glass
import ./grid { Column, column_at }
import ./shore { Front, Shore, Side, Tenths, sight_range, tenths }
import ./spacing { Room, elbow_room }
import ./vector { Vector }

// A bird, from its tail to the tip of its bill, spans this many columns on each side of its feet.
pub const reach = 3

// These are in cells, up from its feet.
pub const height = 5
pub const eye_height = 4.0

pub const leftmost = glass.shoulder
pub const rightmost = glass.base - 5.0

// A bird keeps to a choice for this long, or it would buzz between two that are nearly as good.
const resolve_time = 0.25

// This is enough columns to get past all four of the other birds.
const furthest_aside = 25

// This is enough to get past three castles as well, and the sand beside them where it can't feed.
const furthest_past_castles = furthest_aside + 45

// A bird waits this long on a castle for the water to go out, which is most of a wave.
const patience = 4.0

// A bird expects more waves for this long after it has seen one. A ripple makes a front skip a
// column or two, which passes for 8 columns a second, so a wave has to be faster than that.
const wave_memory = 10.0
const wave_speed = 9.0

// A bird that has turned back on a castle waits this long to try again, if there's surf.
const shelter_time = 1.0

// Otherwise it takes a short rest and a long one by turns. At an even pace, each look could come
// just as a wave stood still at its height, and it would never learn that the sea wasn't calm.
const short_rest = 16.0
const long_rest = 19.5

// In a calm, a bird keeps in mind for this long some water that it can no longer see. That's less
// than a rest, so it's free to go and look again. A hungry one remembers for as long as it takes.
const water_memory = 15.0

// Beside calm water, a bird that has gone this long without feeding thinks of nothing else.
const longest_fast = 12.0

// A hop rises or falls no faster than this, in cells a second.
const hop_speed = 90.0

pub table Activity | speed: F64 {
  watching         | 0.0
  feeding          | 0.0
  strolling        | 7.0
  scouting         | 17.0
  chasing          | 17.0
  running          | 25.0
  flying           | 24.0
}

// The margin is how near a bird lets still water come, in columns. From moving water it keeps as
// much further off as that would come in its lead time, and it dares follow a retreating wave
// closer.
pub type Margin = Int where reach < it <= 30
pub data Temper { margin: Margin, lead_time: F64, probe_time: F64 }

// A column of water that a bird has seen, or had within reach of its bill, so many seconds ago.
pub data Sighting { column: Int, age: F64 = 0.0 }

// What a bird knows of one side: the front that it sees there, and how fast that's coming. It also
// recalls when it last saw a wave there, and when it last turned its back on that side at a castle.
pub data Lookout {
  front: Front? = none,
  speed: F64 = 0.0,
  since_wave: F64 = wave_memory,
  since_turning_back: F64 = long_rest,
  is_rest_long: Bool = true,

  // The nearest water that it knows of there, which a castle or a brow may be hiding by now.
  water: Sighting? = none,
}

fn Lookout.is_surging(self) -> Bool { @speed > 6.0 }
fn Lookout.is_ebbing(self) -> Bool { @speed < -6.0 }
fn Lookout.has_surf(self) -> Bool { @since_wave < wave_memory }

// Whether it's too soon to go over a castle to this side again.
fn Lookout.is_put_off(self) -> Bool {
  rest = if @is_rest_long { long_rest } else { short_rest }
  not @is_ebbing() and @since_turning_back < if @has_surf() { shelter_time } else { rest }
}

// Whether it's still water whose near edge is under a brow. A bird that chased that would be
// startled back from the brow, over and over.
fn Lookout.is_lying_in_wait(self, side: Side, shore: Shore) -> Bool {
  @speed.abs() < 0.1 and @front is some(front) and shore.is_covered(front.column - side.step)
}

pub data Eye { column: Column = 0, height: Tenths = 0 }

pub data Bird {
  temper: Temper,
  position: Vector,
  facing: Side = :left,
  facing_time: F64 = resolve_time,
  has_turned_to_run: Bool = false,
  activity: Activity = :watching,
  activity_time: F64 = 0.0,

  // The column that it's making for, if it's stepping aside or dashing over a castle.
  goal: Int? = none,

  // This rises toward 1 in flight. A weary bird settles for less room.
  weariness: F64 = 0.0,

  // This does the same for calm water, but it doesn't wear off while the bird has no room to spare.
  tolerance: F64 = 0.0,

  // How long it is since it last fed, or had waves to think about.
  fasting_time: F64 = 0.0,

  // This is all that it knows of the waves.
  left: Lookout = Lookout {},
  right: Lookout = Lookout {},
  last_eye: Eye = Eye {},
}

pub fn Bird.column(self) -> Column { column_at(@position.x) }

pub fn Bird.is_on_dry_sand(self, shore: Shore) -> Bool {
  shore.is_dry_around(@column(), reach)
    and shore.is_sandy_around(@column(), reach)
    and not @is_by_castle(shore)
}

fn Bird.is_hungry(self) -> Bool { @fasting_time >= longest_fast }

pub fn Bird.is_on_castle(self, shore: Shore) -> Bool { shore.spots[@column()].has_castle }
pub fn Bird.is_by_castle(self, shore: Shore) -> Bool { shore.has_castle_near(@column(), reach) }

pub spec fn Bird.is_in_castle(self, shore: Shore) -> Bool {
  shore.spots[@column()].has_castle and @position.y < F64(shore.spots[@column()].sand) / 10.0
}

pub spec fn Bird.is_feeding_clear_of(self, other: Bird) -> Bool {
  if @activity != :feeding or other.activity != :feeding { return true }
  @position.x - other.position.x >= 4.0 or other.position.x - @position.x >= 4.0
}

pub fn Bird.lookout(self, side: Side) -> Lookout {
  if side == :left { @left } else { @right }
}

pub fn Bird.front(self, side: Side) -> Front? { @lookout(side).front }

// How near the front on one side may come before the bird flees. It wants more room from water that
// it's already fleeing, unless that's calm and it has come to tolerate all that it can.
pub fn Bird.alarm_distance(self, side: Side) -> Int {
  claim result > reach

  lead = (@lookout(side).speed * @temper.lead_time).to_int_clamped(-@temper.margin / 2, 40)
  wanted = min(@temper.margin + lead, @share_of_sand(side))
  is_calm = not @lookout(side).is_surging()
  given_up = if is_calm { @tolerance } else { @weariness }
  settled_for = (F64(wanted) * (1.0 - given_up)).round().to_int_clamped(0, 100)
  is_fleeing = @activity == :flying or (@activity == :running and @facing != side)
  max(settled_for, reach + 1)
    + if is_fleeing and not (is_calm and @tolerance == 1.0) { 4 } else { 0 }
}

// Whatever a bird sees on one side, it judges the other just the same.
pub proof fn judges_each_side_alone(bird: Bird, other: Lookout) {
  claim Bird { ..bird, right: other }.alarm_distance(:left) == bird.alarm_distance(:left)
  claim Bird { ..bird, left: other }.alarm_distance(:right) == bird.alarm_distance(:right)
}

// As the dry sand runs short every bird lets the water come closer, so that they spread out over
// what's left and don't all pile up against the glass.
fn Bird.share_of_sand(self, side: Side) -> Int {
  front = @front(side) else return sight_range
  far_end = if side == :left { rightmost } else { leftmost }
  sand_left = (column_at(far_end) - front.column).abs()

  // The most timid bird that there could be would want all of it.
  sand_left * (@temper.margin + 6) / 36
}

// This is given no shore, so water that the bird can't see can't alarm it.
pub fn Bird.is_alarmed_from(self, side: Side) -> Bool {
  claim result == @sees_too_near(side)

  @slack(side) is some(slack) and slack <= 0
}

// How many columns nearer the front on one side would have to be to alarm it.
fn Bird.slack(self, side: Side) -> Int? { (try @front(side)).distance - @alarm_distance(side) }

// The front that's nearest to alarming a bird, which is the one that it attends to.
data Worry { side: Side, slack: Int }

fn Bird.worry(self) -> Worry? {
  match (@slack(:left), @slack(:right)) {
    (some(left), some(right)) if right < left => Worry { side: :right, slack: right }
    (some(slack), _) => Worry { side: :left, slack }
    (none, some(slack)) => Worry { side: :right, slack }
    (none, none) => none
  }
}

// The bird after it has looked both ways for the waves.
pub fn Bird.looking(self, shore: Shore, seconds: F64) -> Bird {
  eye = Eye { column: @column(), height: tenths(@position.y + eye_height) }
  Bird {
    ..self,
    left: @look_to(:left, eye, shore, seconds),
    right: @look_to(:right, eye, shore, seconds),
    last_eye: eye,
  }
}

fn Bird.look_to(self, side: Side, eye: Eye, shore: Shore, seconds: F64) -> Lookout {
  // Speed is judged from where it last looked, or still water would seem to rush at a bird that
  // flew over it or topped a dune.
  moved = shore.front_seen(@last_eye.column, @last_eye.height, side)
  var glimpsed_speed = 0.0
  if moved is some(now) and @front(side) is some(before) {
    // A long jump is another patch of water, and says little about the speed of either.
    glimpsed_speed = F64(((before.column - now.column) * side.step).clamp(-2, 2)) / seconds
  }

  was = @lookout(side)

  // A hop at the foot of a wall may show it the water, and it may turn back from there too.
  has_had_a_look = @is_on_castle(shore) or (@is_by_castle(shore) and was.front is not none)
  has_turned_back = has_had_a_look and @facing != side
  front = shore.front_seen(eye.column, eye.height, side)
  Lookout {
    front,
    water: @nearest_water(side, front, @recollection(side, moved), shore, seconds),
    speed: was.speed + (glimpsed_speed - was.speed) * min(4.0 * seconds, 1.0),
    since_wave: if was.speed.abs() > wave_speed { 0.0 } else { was.since_wave + seconds },
    since_turning_back: if has_turned_back { 0.0 } else { was.since_turning_back + seconds },
    is_rest_long: was.is_rest_long != (has_turned_back and was.since_turning_back > shelter_time),
  }
}

// Without its memory, a bird would set off for sand that's under a hidden puddle, turn back at the
// sight of that, and set off again as soon as it was out of sight.
fn Bird.nearest_water(
  self,
  side: Side,
  front: Front?,
  recalled: Sighting?,
  shore: Shore,
  seconds: F64,
) -> Sighting? {
  var column = front?.column
  for distance in reverse 0..=reach {
    beside = @column() + side.step * distance
    if shore.is_covered(beside) { column = beside }
  }

  if recalled is some(earlier)
      and not (column is some(now) and (now - earlier.column) * side.step <= 0) {
    return Sighting { ..earlier, age: earlier.age + seconds }
  }

  Sighting { column: try column }
}

// Waves move the water, and a flight may end on other sand. Nor does it go on believing in water
// that it has just watched go. `moved` is the front as it now looks from where the bird last was.
fn Bird.recollection(self, side: Side, moved: Front?) -> Sighting? {
  if @has_seen_surf() or @activity == :flying { return none }
  water = try @lookout(side).water
  has_gone = @front(side)?.column == water.column and moved?.column != water.column
  if not has_gone and (water.age < water_memory or @is_hungry()) { water } else { none }
}

fn Bird.has_seen_surf(self) -> Bool { @left.has_surf() or @right.has_surf() }

spec fn Bird.sees_too_near(self, side: Side) -> Bool {
  @front(side) is some(front) and front.distance <= @alarm_distance(side)
}

pub fn Bird.choose(self, shore: Shore, others: [Bird] = []) -> Activity {
  // It runs only from a front that it sees, and one that's too near always makes it run or fly. Two
  // make it fly.
  claim if result == :running { @sees_too_near(:left) != @sees_too_near(:right) }
  claim if @sees_too_near(:left) or @sees_too_near(:right) { result is :running | :flying }

  claim if result == :feeding { @is_on_dry_sand(shore) and @has_room_to_feed(others) }

  // It never just stands there under a wave.
  claim if shore.is_covered(@column()) { result == :flying }

  // Water that it can't see never makes it take off, unless that's over its own feet, or it's
  // hungry and has already found its way barred by that water.
  claim if result == :flying and @activity != :flying {
    shore.is_covered(@column())
      or @sees_too_near(:left)
      or @sees_too_near(:right)
      or @is_marooned(shore)
  }

  // If it's standing with a clear beach behind it, it runs and doesn't fly.
  claim every side: Side {
    if @sees_too_near(side)
        and @activity is not :running | :flying
        and @has_room_behind(side, shore) {
      result == :running
    }
  }

  if shore.is_covered(@column()) { return :flying }
  if @activity == :flying and not @has_landed(shore) { return :flying }
  if @worry() is some(worry) and worry.slack <= 0 {
    return if @has_way_out(worry.side, shore) { :running } else { :flying }
  }

  if @is_hungry() and @place_to_feed(shore) is none and @feeding_ground(shore) is not none {
    return :flying
  }

  @activity_at_ease(shore, others)
}

// Whether it has gone unfed for 12 seconds, and there's nowhere to feed that's five columns or more
// short of the water that it has met on each side.
spec fn Bird.is_marooned(self, shore: Shore) -> Bool {
  @fasting_time >= 12.0 and every column in column_at(leftmost)..=column_at(rightmost) {
    not shore.is_fit_to_probe(column, reach)
      or (@left.water is some(water) and column < water.column + 5)
      or (@right.water is some(water) and column > water.column - 5)
  }
}

// The nearest sand that a hungry bird could walk to and feed on, as far as it knows. It pays the
// others no heed, since they pause between stabs and it can take its turn then.
fn Bird.place_to_feed(self, shore: Shore) -> Column? {
  first = if @left.water is some(water) { water.column + reach + 2 } else { 0 }
  last = if @right.water is some(water) { water.column - reach - 2 } else { grid.columns }
  @nearest_column(column => first <= column <= last and shore.is_fit_to_probe(column, reach))
}

// The nearest that it could fly to, and land on without taking alarm.
fn Bird.feeding_ground(self, shore: Shore) -> Column? {
  @nearest_column(
    column => shore.is_dry_around(column, reach + 2) and shore.is_fit_to_probe(column, reach)
  )
}

fn Bird.nearest_column(self, is_wanted: fn(Column) -> Bool) -> Column? {
  var nearest: Column? = none
  for column in column_at(leftmost)..=column_at(rightmost) {
    invariant nearest is not none
      or every done in column_at(leftmost)..column { not is_wanted(done) }

    if nearest is some(best) and (best - @column()).abs() <= (column - @column()).abs() { break }
    if is_wanted(column) { nearest = column }
  }

  nearest
}

// What a bird that has nothing to flee does, given the sand that it's on and the other birds. A
// hungry one goes straight to feed, and the others let it have its turn.
fn Bird.activity_at_ease(self, shore: Shore, others: [Bird]) -> Activity {
  claim result is not :running | :flying
  claim if result == :feeding { @is_on_dry_sand(shore) and @has_room_to_feed(others) }

  if @is_hungry() {
    if @is_on_dry_sand(shore) {
      return if @has_room_to_feed(others) { :feeding } else { :watching }
    }

    if @place_to_feed(shore) is not none { return :strolling }
  }

  taken = places_taken(others)
  if @place_past_castles(shore, taken) is some(place) { return @gait_to(place) }
  pastime = if shore.is_dry_around(@column(), reach) { @pastime(shore, taken) } else { :watching }

  // It doesn't stop on top of another bird or by a castle, but once it's feeding it holds its
  // ground.
  is_stopping = pastime == :watching or (pastime == :feeding and @activity != :feeding)
  if is_stopping and @place_aside(shore, taken) is some(place) {
    return if @would_keep_watch(place, shore, taken) { :watching } else { :strolling }
  }

  if pastime != :feeding { return pastime }
  if @is_on_dry_sand(shore) {
    is_its_turn = @activity == :feeding or not others.any(other => other.is_waiting_on(self, shore))
    return if is_its_turn and @has_room_to_feed(others) { :feeding } else { :watching }
  }

  // There's nothing to probe for in bare glass or a castle, so it paces about.
  if @activity == :strolling { :watching } else { :strolling }
}

// Where a bird dashes to, if castles stand between it and the sea. A wave is out for only a few
// seconds, so it can't stroll over them, or wait behind them until it happens to see it go.
fn Bird.place_past_castles(self, shore: Shore, taken: [F64]) -> Int? {
  if @is_probing() or @is_wary_of(:left) or @is_wary_of(:right) { return none }
  if @place_past_castles_on(@facing, shore, taken) is some(place) { return place }
  @place_past_castles_on(@facing.opposite(), shore, taken)
}

fn Bird.place_past_castles_on(self, side: Side, shore: Shore, taken: [F64]) -> Int? {
  last_castle = try @last_castle(side, shore)
  (lookout, is_under_way) = (@lookout(side), @is_dashing_to(side))
  if not is_under_way and not @would_cross(side, last_castle, shore) { return none }

  // The bold go further, which leaves the nearest sand for the timid.
  wanted = max(last_castle + reach + 1 + max(10 - @temper.margin / 2, 0), 0)
  most = @safe_columns(side, sight_range, shore)
  avoided = taken + shore.castle_places()
  clear = spacing.shortest_dash(@position.x, side, min(wanted, most), most, avoided)

  // With no place to stop yet, it still goes up for a look, or follows a wave as far as it dares.
  is_climbing = is_under_way and last_castle > 0 and not @is_on_castle(shore)
  is_following = lookout.is_ebbing() or (is_under_way and lookout.has_surf())
  distance = clear else if lookout.front is none or is_climbing or is_following { most } else { 0 }
  if distance > 0 { @column() + side.step * distance } else { none }
}

// How far it is to the last column of castle before the water that it sees on one side. That's
// negative if the bird has already passed it.
fn Bird.last_castle(self, side: Side, shore: Shore) -> Int? {
  for distance in reverse -sight_range..=(@front(side)?.distance else grid.columns) {
    if shore.has_castle(@column() + side.step * distance) { return distance }
  }

  none
}

// It goes where it has lately seen a wave. If it has seen none, it goes to water that it sees, or
// where the sand falls away as if there might be some.
fn Bird.would_cross(self, side: Side, last_castle: Int, shore: Shore) -> Bool {
  lookout = @lookout(side)
  is_barred = lookout.water is some(water) and (water.column - @column()) * side.step < last_castle
  if last_castle < 0 or is_barred or lookout.is_put_off() { return false }
  if @has_seen_surf() { return lookout.has_surf() }
  beyond = column_at(@position.x + F64(side.step * (last_castle + reach + 1)))
  lookout.front is not none or shore.downhill_from(beyond) == side
}

fn Bird.is_dashing_to(self, side: Side) -> Bool {
  @activity is :scouting | :chasing and @has_goal_on(side)
}

fn Bird.has_goal_on(self, side: Side) -> Bool {
  @goal is some(goal) and (goal - @column()) * side.step > 0
}

// It's only scouting until it has seen the water going out.
fn Bird.gait_to(self, place: Int) -> Activity {
  side: Side = if place < @column() { :left } else { :right }
  is_chasing = @lookout(side).is_ebbing() or (@activity == :chasing and @is_dashing_to(side))
  if is_chasing { :chasing } else { :scouting }
}

// On a castle, a bird watches the water for a while before it will make for a place further inland.
fn Bird.would_keep_watch(self, place: Int, shore: Shore, taken: [F64]) -> Bool {
  side = @worry()?.side else return false
  @is_on_castle(shore)
    and (place - @column()) * side.step < 0
    and not @has_goal_on(side.opposite())
    and (@activity != :watching or @activity_time < patience)
    and taken.all(other => (other - @position.x).abs() >= elbow_room)
}

pub fn Bird.has_room_to_feed(self, others: [Bird]) -> Bool {
  others.all(other => other.activity != :feeding or @is_clear_of(other))
}

fn Bird.is_waiting_on(self, other: Bird, shore: Shore) -> Bool {
  @is_hungry() and @is_on_dry_sand(shore) and not @is_clear_of(other)
}

fn Bird.is_clear_of(self, other: Bird) -> Bool {
  @position.x - other.position.x >= elbow_room or other.position.x - @position.x >= elbow_room
}

// Where the others stand, or are stepping aside to. Those that are in a hurry will pass.
fn places_taken(others: [Bird]) -> List<F64> {
  others
    .filter(other => other.activity is :watching | :feeding | :strolling)
    .map(other => if other.goal is some(column) { F64(column) + 0.5 } else { other.position.x })
}

// It can't feed by a castle, so it keeps clear of those too, unless it's on one with a wave to
// watch.
fn Bird.places_avoided(self, shore: Shore, taken: [F64]) -> List<F64> {
  is_lookout = @is_on_castle(shore) and (@is_wary_of(:left) or @is_wary_of(:right))
  if is_lookout { taken } else { taken + shore.castle_places() }
}

// Safe sand that's clearer of the others. It keeps to one that it has chosen, while that's safe.
fn Bird.place_aside(self, shore: Shore, taken: [F64]) -> Int? {
  room = Room { left: @room_aside(:left, shore), right: @room_aside(:right, shore) }
  avoided = @places_avoided(shore, taken)
  clearer = try spacing.clearer_column(@position.x, @facing, room, avoided)
  goal = @goal else return clearer
  if goal != @column() and -room.left <= goal - @column() <= room.right { goal } else { clearer }
}

fn Bird.room_aside(self, side: Side, shore: Shore) -> Int {
  has_castles = shore.spots.any(spot => spot.has_castle)
  room =
    @safe_columns(side, if has_castles { furthest_past_castles } else { furthest_aside }, shore)
  if not @is_resting_from(side, shore) { return room }
  for distance in 1..=room {
    if shore.has_castle(@column() + side.step * distance) { return distance - 1 }
  }

  room
}

// In a calm, a bird that has come down from a castle would sooner be crowded than climb it again,
// so long as there's sand to feed on where it is, and no water at its back.
fn Bird.is_resting_from(self, side: Side, shore: Shore) -> Bool {
  lookout = @lookout(side)
  if not lookout.is_put_off() or lookout.has_surf() or @has_goal_on(side) { return false }
  @front(side.opposite()) is none and any back in 0..=@safe_columns(side.opposite(), reach, shore) {
    not shore.has_castle_near(@column() - side.step * back, reach)
  }
}

// How far it could step aside, on dry sand, without coming to be alarmed or going to meet a wave.
fn Bird.safe_columns(self, side: Side, most: Int, shore: Shore) -> Int {
  if @is_wary_of(side) { return 0 }
  var furthest = most
  if @lookout(side).water is some(water) {
    furthest = ((water.column - @column()) * side.step - @alarm_distance(side) - 1).clamp(0, most)
  }

  // From a castle on, it goes only by the water that it knows of.
  var has_met_castle = any ahead in 0..=reach { shore.has_castle(@column() + side.step * ahead) }
  for distance in 1..=furthest {
    column = @column() + side.step * distance
    bill = column + side.step * reach
    has_met_castle = has_met_castle or shore.has_castle(bill)
    is_on_beach = column_at(leftmost) <= column <= column_at(rightmost)
    if not is_on_beach or (shore.is_covered(bill) and not has_met_castle) { return distance - 1 }
  }

  furthest
}

// Whether a wave on one side is about to alarm it.
fn Bird.is_wary_of(self, side: Side) -> Bool {
  @lookout(side).is_surging() and @slack(side) is some(slack) and slack < 10
}

// A wave that it has only just turned to run from is still behind it.
spec fn Bird.has_room_behind(self, side: Side, shore: Shore) -> Bool {
  leftmost + 2.0 <= @position.x <= rightmost - 2.0
    and not @sees_too_near(side.opposite())
    and not (@has_turned_to_run and @facing_time < 0.25 and @facing == side)
    and every behind in 0..=reach { not shore.is_covered(@column() - side.step * behind) }
}

fn Bird.has_just_bolted(self) -> Bool { @has_turned_to_run and @facing_time < resolve_time }

fn Bird.has_landed(self, shore: Shore) -> Bool {
  @activity_time >= resolve_time and tenths(@position.y) <= shore.spots[@column()].sand + 2
}

fn Bird.has_way_out(self, from: Side, shore: Shore) -> Bool {
  away = from.opposite()
  is_cornered = not leftmost < @position.x + F64(away.step) < rightmost
  has_run_into_it = (@activity == :running or @has_just_bolted()) and @facing == from
  is_between_waves = has_run_into_it or @is_alarmed_from(away)
  not (is_cornered or is_between_waves or shore.is_covered(@column() + away.step * reach))
}

fn Bird.is_probing(self) -> Bool {
  @activity == :feeding and @activity_time < @temper.probe_time
}

// What a bird does while it feels safe.
fn Bird.pastime(self, shore: Shore, taken: [F64]) -> Activity {
  claim result is not :running | :flying

  if @is_probing() { return :feeding }

  // It goes after a wave in short dashes, with a stab at the sand between them.
  if @activity == :chasing and @activity_time > 1.2 * @temper.probe_time { return :feeding }
  if @is_wary_of(:left) or @is_wary_of(:right) { return :watching }
  if @worry() is some(worry) {
    lookout = @lookout(worry.side)
    is_spent = lookout.speed < 2.0 and not lookout.is_lying_in_wait(worry.side, shore)
    avoided = @places_avoided(shore, taken)
    dash = spacing.longest_dash(@position.x, worry.side, worry.slack - 2, avoided)
    worth_chasing = if @activity == :chasing { 0 } else { 5 }

    // A short dash would end on top of any castle that's in the way.
    is_open = not (@last_castle(worry.side, shore) is some(distance) and distance >= 0)

    // One that's stepping aside feeds before it chases again, or it could go to and fro unfed.
    if is_spent and is_open and dash > worth_chasing and @goal is none { return :chasing }
  }

  match @activity {
    :feeding => :strolling
    :strolling if @activity_time < 0.3 * @temper.probe_time => :strolling
    :running | :flying => :watching
    :watching if @activity_time < 0.3 => :watching
    else => :feeding
  }
}

// The whole rule about running, for a bird that was `before` and has since looked at this shore.
pub spec fn Bird.has_heeded(self, before: Bird, shore: Shore, seconds: F64) -> Bool {
  looked = before.looking(shore, seconds)
  is_too_near = looked.sees_too_near(:left) or looked.sees_too_near(:right)
  is_caught = shore.is_covered(before.column())
  eye = tenths(before.position.y + eye_height)
  @left.front == shore.front_seen(before.column(), eye, :left)
    and @right.front == shore.front_seen(before.column(), eye, :right)
    and identical(@temper, before.temper)
    and match @activity {
      :running => looked.sees_too_near(@facing.opposite())
        and not looked.sees_too_near(@facing)
        and not is_caught
        and @has_gained_ground(before, seconds)
      :flying => is_too_near or is_caught or before.activity == :flying or looked.is_marooned(shore)
      else => not is_too_near and not is_caught
    }
}

// Whether it has moved the way that it faces. The world's steps are well inside these limits.
spec fn Bird.has_gained_ground(self, before: Bird, seconds: F64) -> Bool {
  if not 0.001 <= seconds <= 1.0 { return true }
  if @facing == :right { @position.x > before.position.x } else { @position.x < before.position.x }
}

pub fn Bird.advance(edit self, shore: Shore, seconds: F64, others: [Bird] = []) {
  spec looked = (old self).looking(shore, seconds)
  claim every side: Side {
    @front(side) == shore.front_seen(old @column(), tenths(old @position.y + eye_height), side)
  }

  claim @activity == looked.choose(shore, others: others)
  claim if @activity == :feeding { @is_on_dry_sand(shore) and @has_room_to_feed(others) }

  claim not @is_in_castle(shore)

  // It never runs facing the water that it's running from.
  claim if @activity == :running { looked.sees_too_near(@facing.opposite()) }
  claim @has_heeded(old self, shore, seconds)

  // Within a quarter of a second it turns again only to run, and only once, and it doesn't land.
  claim if @facing == old @facing {
    identical(@facing_time, old @facing_time + seconds)
      and @has_turned_to_run == old @has_turned_to_run
  } else {
    @facing_time == 0.0
      and @has_turned_to_run == (@activity == :running)
      and if @has_turned_to_run {
        not (old @has_turned_to_run and old @facing_time < 0.25)
      } else {
        not old @facing_time + seconds < 0.25
      }
  }

  claim if old @activity == :flying and old @activity_time < 0.25 { @activity == :flying }
  claim identical(
    @activity_time,
    if @activity == old @activity { old @activity_time + seconds } else { 0.0 },
  )

  self = @looking(shore, seconds)
  (activity, worry) = (@choose(shore, others: others), @worry())
  taken = places_taken(others)
  @goal = match activity {
    :strolling if @is_hungry() and @place_to_feed(shore) is some(place) => place
    :strolling => @place_aside(shore, taken)
    :scouting | :chasing => @place_past_castles(shore, taken)
    else => none
  }

  @activity_time = if activity == @activity { @activity_time + seconds } else { 0.0 }
  @activity = activity
  @tire_or_rest(shore, seconds)
  @facing_time += seconds
  if activity == :flying {
    @fly(shore, seconds)
  } else {
    @walk(@heading(worry, shore, taken), shore, others, seconds)
  }
}

// A bird flees at the same step with others about as it would alone, and goes just as far.
pub proof fn escapes_as_if_alone(bird: Bird, shore: Shore, seconds: F64, others: [Bird]) {
  spec among = bird.advanced(shore, seconds, others)
  spec alone = bird.advanced(shore, seconds, [])
  claim if among.activity is :running | :flying or alone.activity is :running | :flying {
    identical(among, alone)
  }
}

spec fn Bird.advanced(self, shore: Shore, seconds: F64, others: [Bird]) -> Bird {
  var bird = self
  bird.advance(shore, seconds, others: others)
  bird
}

fn Bird.tire_or_rest(edit self, shore: Shore, seconds: F64) {
  change = seconds * if @activity == :flying { 0.08 } else { -0.03 }
  @weariness = (@weariness + change).clamp(0.0, 1.0)
  if @activity == :flying or @has_room_to_spare(shore) {
    @tolerance = (@tolerance + change).clamp(0.0, 1.0)
  }

  // Hunger makes it put up with calm water too.
  is_fasting = @activity != :feeding and not @has_seen_surf()
  @fasting_time = if is_fasting { @fasting_time + seconds } else { 0.0 }
  if @is_hungry() { @tolerance = 1.0 }
}

// Whether the sand that it's on is wide enough that a run from one shore would stop well short of
// alarm at the other.
fn Bird.has_room_to_spare(self, shore: Shore) -> Bool {
  first = max(@column() - 10, column_at(leftmost))
  last = min(@column() + 10, column_at(rightmost))
  (left, right) = (@alarm_distance(:left) + 6, @alarm_distance(:right) + 6)
  shore.nearest_dry(@column(), left, right, first, last) is not none
}

// Only an alarm makes a bird turn again at once.
fn Bird.turn_to(edit self, side: Side) {
  if side == @facing or (@facing_time < resolve_time and @activity != :running) { return }
  @facing = side
  @facing_time = 0.0
  @has_turned_to_run = @activity == :running
}

fn Bird.heading(self, worry: Worry?, shore: Shore, taken: [F64]) -> Side {
  is_pausing = @activity == :watching and @activity_time < resolve_time
  if @activity == :feeding or is_pausing { return @facing }
  if @goal is some(goal) {
    return if goal < @column() { :left } else { :right }
  }

  Worry { side, slack } = worry else return shore.downhill_from(@column())
  match @activity {
    :running => side.opposite()
    :strolling if @activity_time > 0.0 => @facing
    :strolling if slack < 4 or (slack < 6 and @is_held_back(side, taken)) => side.opposite()
    else => side
  }
}

pub fn Bird.ground(self, shore: Shore) -> F64 { F64(shore.spots[@column()].sand) / 10.0 }

// The lowest that its feet can be after a step. On the move it hops in an arc that clears a
// castle's wall, and if it stops partway it drops back.
fn Bird.footing(self, shore: Shore, is_moving: Bool, seconds: F64) -> F64 {
  ground = @ground(shore)
  if not @is_by_castle(shore) { return ground }
  arc = if is_moving { @arc_over_castles(shore) } else { ground }
  max(arc.clamp(@position.y - hop_speed * seconds, @position.y + hop_speed * seconds), ground)
}

fn Bird.arc_over_castles(self, shore: Shore) -> F64 {
  ground = @ground(shore)
  var highest = ground
  for column in max(@column() - reach, 0)..min(@column() + reach + 1, grid.columns) {
    if not shore.spots[column].has_castle { continue }
    gap = max((F64(column) + 0.5 - @position.x).abs() - 0.5, 0.0) / F64(reach)
    wall = F64(shore.spots[column].sand) / 10.0 - ground
    highest = max(highest, ground + wall * (1.0 - gap * gap))
  }

  highest
}

fn Bird.go_forward(edit self, pace: F64, seconds: F64) {
  spec has_room = leftmost < old @position.x + F64(old @facing.step) < rightmost
  claim if pace == Activity.running.speed and has_room { @has_gained_ground(old self, seconds) }

  stride = F64(@facing.step) * pace * seconds
  @position.x = (@position.x + stride).clamp(leftmost, rightmost)
}

// A bird doesn't wander so near to water that it would have to flee, or idly into another bird.
fn Bird.is_held_back(self, side: Side, taken: [F64]) -> Bool {
  if @activity == :running { return false }
  if @slack(side) is some(slack) and slack <= 1 { return true }
  @activity == :strolling and @goal is none and spacing.is_blocked(@position.x, side, taken)
}

// Birds set off over a castle at one moment from one spot. So one that has another at its heels
// sprints, or they'd go the whole way in a lump.
fn Bird.pace_among(self, others: [Bird]) -> F64 {
  is_pressed = @is_dashing_to(@facing) and others.any(other => {
    lead = (@position.x - other.position.x) * F64(@facing.step)
    other.is_dashing_to(@facing) and 0.0 <= lead < elbow_room
  })

  if is_pressed { Activity.running.speed } else { @activity.speed }
}

fn Bird.walk(edit self, heading: Side, shore: Shore, others: [Bird], seconds: F64) {
  @turn_to(heading)
  is_moving = @facing == heading
    and @activity.speed > 0.0
    and not @is_held_back(heading, places_taken(others))
  if is_moving { @go_forward(@pace_among(others), seconds) }
  @position.y = @footing(shore, is_moving, seconds)
}

// The nearest sand where a bird would feel safe. It takes a stretch of under 19 columns only if
// there's nothing better, or it's hungry.
fn Bird.refuge(self, shore: Shore) -> Column? {
  if @is_hungry() and @feeding_ground(shore) is some(column) { return column }
  (first, last) = (column_at(leftmost), column_at(rightmost))
  (left, right) = (@alarm_distance(:left) + 1, @alarm_distance(:right) + 1)
  roomy = shore.nearest_dry(@column(), max(left, 9), max(right, 9), first, last)
  roomy else shore.nearest_dry(@column(), left, right, first, last)
}

// A bird in the air makes for a refuge. If there's none, it flies to and fro above the waves.
fn Bird.fly(edit self, shore: Shore, seconds: F64) {
  gap = @refuge(shore).map(column => column - @column())
  var heading = @facing
  if gap is some(columns) {
    if columns != 0 {
      heading = if columns < 0 { :left } else { :right }
    }
  } else if @position.x >= rightmost - F64(@temper.margin) {
    heading = :left
  } else if @position.x <= rightmost - 30.0 - 2.5 * F64(@temper.margin) {
    heading = :right
  }

  // It hovers until it can turn.
  @turn_to(heading)
  is_moving = @facing == heading and gap != 0
  if is_moving { @go_forward(@activity.speed, seconds) }
  is_landing = gap is some(columns) and columns.abs() <= reach
  climb = if is_landing { -13.0 } else { @climb_over_waves(shore) }
  ceiling = glass.top_at(@position.x) - 7.0
  @position.y =
    max(min(@position.y + climb * seconds, ceiling), @footing(shore, is_moving, seconds))
}

fn Bird.climb_over_waves(self, shore: Shore) -> F64 {
  cruising = F64(shore.highest_crest_near(@column())) / 10.0 + 3.0 + F64(@temper.margin) / 5.0
  (6.0 * (cruising - @position.y)).clamp(-6.0, 30.0)
}
