// The bottle moves on in steps of a fixed length, so it does the same on any device.

pub const steps_per_second = 120
pub const step_time = 1.0 / F64(steps_per_second)

// These jobs would cost too much at every step, so each is done once in `interval` steps. The foam
// has another `turn` than the beading, which spreads the work. Puddles drain along with the
// beading.
pub table Chore | interval: Int | turn: Int {
  shaping       | 2             | 0
  beading       | 4             | 0
  foaming       | 4             | 2
}

pub fn Chore.is_due(self, step: Int) -> Bool { step % @interval == @turn }

// A claim gives a time in seconds or minutes, and goes by its own figure for the steps in it.
pub spec fn steps_in(time: Duration) -> Int { time.ms() * 120 / 1000 }
