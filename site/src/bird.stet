// One sandpiper. It looks, then it decides, and then it moves. Times are in seconds.
import ./glass
import ./grid { Column, column_at }
import ./shore { Front, Shore, Side, Tenths, sight_range, tenths }
import ./spacing { Room, elbow_room }
import ./vector { Vector }

part bird/looking, bird/memory
part bird/alarm, bird/hunger, bird/pastime, bird/crossing, bird/aside
part bird/walking, bird/flying
part bird/rules

// A bird, from its tail to the tip of its bill, spans this many columns on each side of its feet.
pub const reach = 3

// These are in cells, up from its feet.
pub const height = 5
pub const eye_height = 4.0

pub const leftmost = glass.shoulder
pub const rightmost = glass.base - 5.0

// A bird keeps to a choice for this long, or it would buzz between two that are nearly as good.
const resolve_time = 0.25

pub table Activity | speed: F64 {
  watching         | 0.0
  feeding          | 0.0
  strolling        | 7.0
  scouting         | 17.0
  chasing          | 17.0
  running          | 25.0
  flying           | 24.0
}

// The margin is how near a bird lets still water come, in columns. From moving water it keeps as
// much further off as that would come in its lead time, and it dares follow a retreating wave
// closer.
pub type Margin = Int where reach < it <= 30
pub data Temper { margin: Margin, lead_time: F64, probe_time: F64 }

pub data Bird {
  temper: Temper,
  position: Vector,
  facing: Side = :left,
  facing_time: F64 = resolve_time,
  has_turned_to_run: Bool = false,
  activity: Activity = :watching,
  activity_time: F64 = 0.0,

  // The column that it's making for, if it's stepping aside or dashing over a castle.
  goal: Int? = none,

  // This rises toward 1 in flight. A weary bird settles for less room.
  weariness: F64 = 0.0,

  // This does the same for calm water, but it doesn't wear off while the bird has no room to spare.
  tolerance: F64 = 0.0,

  // How long it is since it last fed, or had waves to think about.
  fasting_time: F64 = 0.0,

  // This is all that it knows of the waves.
  left: Lookout = Lookout {},
  right: Lookout = Lookout {},
  last_eye: Eye = Eye {},
}

pub fn Bird.column(self) -> Column { column_at(@position.x) }

pub fn Bird.is_on_dry_sand(self, shore: Shore) -> Bool {
  shore.is_dry_around(@column(), reach)
    and shore.is_sandy_around(@column(), reach)
    and not @is_by_castle(shore)
}

pub fn Bird.is_on_castle(self, shore: Shore) -> Bool { shore.spots[@column()].has_castle }
pub fn Bird.is_by_castle(self, shore: Shore) -> Bool { shore.has_castle_near(@column(), reach) }

pub fn Bird.choose(self, shore: Shore, others: [Bird] = []) -> Activity {
  // It runs only from a front that it sees, and one that's too near always makes it run or fly. Two
  // make it fly.
  claim if result == :running { @sees_too_near(:left) != @sees_too_near(:right) }
  claim if @sees_too_near(:left) or @sees_too_near(:right) { result is :running | :flying }

  claim if result == :feeding { @is_on_dry_sand(shore) and @has_room_to_feed(others) }

  // It never just stands there under a wave.
  claim if shore.is_covered(@column()) { result == :flying }

  // Water that it can't see never makes it take off, unless that's over its own feet, or it's
  // hungry and has already found its way barred by that water.
  claim if result == :flying and @activity != :flying {
    shore.is_covered(@column())
      or @sees_too_near(:left)
      or @sees_too_near(:right)
      or @is_marooned(shore)
  }

  // If it's standing with a clear beach behind it, it runs and doesn't fly.
  claim every side: Side {
    if @sees_too_near(side)
        and @activity is not :running | :flying
        and @has_room_behind(side, shore) {
      result == :running
    }
  }

  if shore.is_covered(@column()) { return :flying }
  if @activity == :flying and not @has_landed(shore) { return :flying }
  if @worry() is some(worry) and worry.slack <= 0 {
    return if @has_way_out(worry.side, shore) { :running } else { :flying }
  }

  if @is_hungry() and @place_to_feed(shore) is none and @feeding_ground(shore) is not none {
    return :flying
  }

  @activity_at_ease(shore, others)
}

pub fn Bird.advance(edit self, shore: Shore, seconds: F64, others: [Bird] = []) {
  spec looked = (old self).looking(shore, seconds)
  claim every side: Side {
    @front(side) == shore.front_seen(old @column(), tenths(old @position.y + eye_height), side)
  }

  claim @activity == looked.choose(shore, others: others)
  claim if @activity == :feeding { @is_on_dry_sand(shore) and @has_room_to_feed(others) }

  claim not @is_in_castle(shore)

  // It never runs facing the water that it's running from.
  claim if @activity == :running { looked.sees_too_near(@facing.opposite()) }
  claim @has_heeded(old self, shore, seconds)

  // Within a quarter of a second it turns again only to run, and only once, and it doesn't land.
  claim if @facing == old @facing {
    identical(@facing_time, old @facing_time + seconds)
      and @has_turned_to_run == old @has_turned_to_run
  } else {
    @facing_time == 0.0
      and @has_turned_to_run == (@activity == :running)
      and if @has_turned_to_run {
        not (old @has_turned_to_run and old @facing_time < 0.25)
      } else {
        not old @facing_time + seconds < 0.25
      }
  }

  claim if old @activity == :flying and old @activity_time < 0.25 { @activity == :flying }
  claim identical(
    @activity_time,
    if @activity == old @activity { old @activity_time + seconds } else { 0.0 },
  )

  self = @looking(shore, seconds)
  (activity, worry) = (@choose(shore, others: others), @worry())
  taken = places_taken(others)
  @goal = match activity {
    :strolling if @is_hungry() and @place_to_feed(shore) is some(place) => place
    :strolling => @place_aside(shore, taken)
    :scouting | :chasing => @place_past_castles(shore, taken)
    else => none
  }

  @activity_time = if activity == @activity { @activity_time + seconds } else { 0.0 }
  @activity = activity
  @tire_or_rest(shore, seconds)
  @facing_time += seconds
  if activity == :flying {
    @fly(shore, seconds)
  } else {
    @walk(@heading(worry, shore, taken), shore, others, seconds)
  }
}
