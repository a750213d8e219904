// One sandpiper. It looks, then it decides, and then it moves. Times are in seconds, and a
// bird's slack is how many columns nearer some water would have to be to alarm it.
import ./glass
import ./grid { Column, column_at }
import ./shore { Front, Shore, Side, Tenths, sight_range, tenths }
import ./spacing { Room, elbow_room }
import ./vector { Vector }

part bird/looking, bird/memory
part bird/alarm, bird/hunger, bird/pastime, bird/crossing, bird/aside
part bird/walking, bird/flying
part bird/rules

// A bird, from its tail to the tip of its bill, spans this many columns on each side of its feet.
pub const reach = 3

// These are in cells, up from its feet.
pub const height = 5
pub const eye_height = 4.0

pub const leftmost = glass.shoulder
pub const rightmost = glass.base - 5.0

// A bird keeps to a choice for this long, or it would buzz between two that are nearly as good.
const resolve_time = 0.25

pub table Activity | speed: F64 {
  watching         | 0.0
  feeding          | 0.0
  strolling        | 7.0
  scouting         | 17.0
  chasing          | 17.0
  running          | 25.0
  flying           | 24.0
}

// The margin is how near a bird lets still water come, in columns. From moving water it keeps as
// much further off as that would come in its lead time, and it dares follow a retreating wave
// closer.
pub type Margin = Int where reach < it <= 30
pub data Temper { margin: Margin, lead_time: F64, probe_time: F64 }

// What a bird chooses to do. It has a goal, which is the column that it's making for, if it's
// stepping aside, dashing over a castle, or hungry and walking to sand where it can feed.
pub data Plan { activity: Activity, goal: Int? = none }

pub data Bird {
  temper: Temper,
  position: Vector,
  facing: Side = :left,
  facing_time: F64 = resolve_time,
  has_turned_to_run: Bool = false,
  activity: Activity = :watching,
  activity_time: F64 = 0.0,

  // The goal of its latest plan.
  goal: Int? = none,

  // This rises toward 1 in flight. A weary bird settles for less room.
  weariness: F64 = 0.0,

  // This does the same for calm water, but it doesn't wear off while the bird has no room to spare.
  tolerance: F64 = 0.0,

  // How long it is since it last fed, or had waves to think about.
  fasting_time: F64 = 0.0,

  // This is all that it knows of the waves.
  left: Lookout = Lookout {},
  right: Lookout = Lookout {},
  last_eye: Eye = Eye {},
}

pub fn Bird.column(self) -> Column { column_at(@position.x) }

pub fn Bird.is_on_dry_sand(self, shore: Shore) -> Bool {
  shore.is_dry_around(@column(), reach)
    and shore.is_sandy_around(@column(), reach)
    and not @is_by_castle(shore)
}

pub fn Bird.is_on_castle(self, shore: Shore) -> Bool { shore.spots[@column()].has_castle }
pub fn Bird.is_by_castle(self, shore: Shore) -> Bool { shore.has_castle_near(@column(), reach) }

// Safety comes first, then hunger, and then whatever else there is to do.
pub fn Bird.choose(self, shore: Shore, others: [Bird] = []) -> Plan {
  // It runs only from a front that it sees, and one that's too near always makes it run or fly. Two
  // make it fly.
  claim if result.activity == :running { @sees_too_near(:left) != @sees_too_near(:right) }
  claim if @sees_too_near(:left) or @sees_too_near(:right) { result.activity is :running | :flying }

  claim if result.activity == :feeding { @is_on_dry_sand(shore) and @has_room_to_feed(others) }

  // It never just stands there under a wave.
  claim if shore.is_covered(@column()) { result.activity == :flying }

  // Water that it can't see never makes it take off, unless that's over its own feet, or it's
  // hungry and has already found its way barred by that water.
  claim if result.activity == :flying and @activity != :flying {
    shore.is_covered(@column())
      or @sees_too_near(:left)
      or @sees_too_near(:right)
      or @is_marooned(shore)
  }

  // If it's standing with a clear beach behind it, it runs and doesn't fly.
  claim every side: Side {
    if @sees_too_near(side)
        and @activity is not :running | :flying
        and @has_room_behind(side, shore) {
      result.activity == :running
    }
  }

  if @way_to_flee(shore) is some(activity) { return Plan { activity } }
  @plan_for_hunger(shore, others) else @plan_at_ease(shore, others)
}

pub fn Bird.advance(edit self, shore: Shore, seconds: F64, others: [Bird] = []) {
  spec looked = (old self).looking(shore, seconds)
  claim every side: Side {
    @front(side) == shore.front_seen(old @column(), tenths(old @position.y + eye_height), side)
  }

  claim Plan { activity: @activity, goal: @goal } == looked.choose(shore, others: others)
  claim if @activity == :feeding { @is_on_dry_sand(shore) and @has_room_to_feed(others) }

  claim not @is_in_castle(shore)

  // It never runs facing the water that it's running from.
  claim if @activity == :running { looked.sees_too_near(@facing.opposite()) }
  claim @has_heeded(old self, shore, seconds)

  // Within a quarter of a second it turns again only to run, and only once, and it doesn't land.
  claim if @facing == old @facing {
    identical(@facing_time, old @facing_time + seconds)
      and @has_turned_to_run == old @has_turned_to_run
  } else {
    @facing_time == 0.0
      and @has_turned_to_run == (@activity == :running)
      and if @has_turned_to_run {
        not (old @has_turned_to_run and old @facing_time < 0.25)
      } else {
        not old @facing_time + seconds < 0.25
      }
  }

  claim if old @activity == :flying and old @activity_time < 0.25 { @activity == :flying }
  claim identical(
    @activity_time,
    if @activity == old @activity { old @activity_time + seconds } else { 0.0 },
  )

  self = @looking(shore, seconds)
  Plan { activity, goal } = @choose(shore, others: others)

  // This is noted first, since what it's doing changes its alarm distances.
  worry = @worry()
  @activity_time = if activity == @activity { @activity_time + seconds } else { 0.0 }
  (@activity, @goal) = (activity, goal)
  @tire_or_rest(shore, seconds)
  @grow_hungry(seconds)
  @facing_time += seconds
  if activity == :flying { @fly(shore, seconds) } else { @walk(worry, shore, others, seconds) }
}
