// What a bird sees on each side, and what it makes of how that water is moving.
part of bird

// A bird expects more waves for this long after it has seen one. A ripple makes a front skip a
// column or two, which passes for 8 columns a second, so a wave has to be faster than that.
const wave_memory = 10.0
const wave_speed = 9.0

// Water that's slower than this, in columns a second, counts as calm.
const calm_speed = 6.0

// What a bird knows of one side: the front that it sees there, and how fast that's coming. It also
// recalls when it last saw a wave there, and when it last turned its back on that side at a castle.
pub data Lookout {
  front: Front? = none,
  speed: F64 = 0.0,
  since_wave: F64 = wave_memory,
  since_turning_back: F64 = long_rest,
  is_rest_long: Bool = true,

  // The nearest water that it knows of there, which a castle or a brow may be hiding by now.
  water: Sighting? = none,
}

fn Lookout.is_surging(self) -> Bool { @speed > calm_speed }
fn Lookout.is_ebbing(self) -> Bool { @speed < -calm_speed }
fn Lookout.has_surf(self) -> Bool { @since_wave < wave_memory }

pub data Eye { column: Column = 0, height: Tenths = 0 }

pub fn Bird.lookout(self, side: Side) -> Lookout {
  if side == :left { @left } else { @right }
}

pub fn Bird.front(self, side: Side) -> Front? { @lookout(side).front }

fn Bird.has_seen_surf(self) -> Bool { @left.has_surf() or @right.has_surf() }

// The bird after it has looked both ways for the waves.
pub fn Bird.looking(self, shore: Shore, seconds: F64) -> Bird {
  eye = Eye { column: @column(), height: tenths(@position.y + eye_height) }
  Bird {
    ..self,
    left: @look_to(:left, eye, shore, seconds),
    right: @look_to(:right, eye, shore, seconds),
    last_eye: eye,
  }
}

fn Bird.look_to(self, side: Side, eye: Eye, shore: Shore, seconds: F64) -> Lookout {
  // Speed is judged from where it last looked, or still water would seem to rush at a bird that
  // flew over it or topped a dune.
  moved = shore.front_seen(@last_eye.column, @last_eye.height, side)
  var glimpsed_speed = 0.0
  if moved is some(now) and @front(side) is some(before) {
    // A long jump is another patch of water, and says little about the speed of either.
    glimpsed_speed = F64(((before.column - now.column) * side.step).clamp(-2, 2)) / seconds
  }

  was = @lookout(side)

  // A hop at the foot of a wall may show it the water, and it may turn back from there too.
  has_had_a_look = @is_on_castle(shore) or (@is_by_castle(shore) and was.front is not none)
  has_turned_back = has_had_a_look and @facing != side
  front = shore.front_seen(eye.column, eye.height, side)
  Lookout {
    front,
    water: @nearest_water(side, front, @recollection(side, moved), shore, seconds),
    speed: was.speed + (glimpsed_speed - was.speed) * min(4.0 * seconds, 1.0),
    since_wave: if was.speed.abs() > wave_speed { 0.0 } else { was.since_wave + seconds },
    since_turning_back: if has_turned_back { 0.0 } else { was.since_turning_back + seconds },
    is_rest_long: was.is_rest_long != (has_turned_back and was.since_turning_back > shelter_time),
  }
}
