// Flecks of white that show where the water churns, and a few specks of glitter that show how it
// flows. They're only for the eye, and hold none of either liquid.
import random
import ./current { Current }
import ./grid { cell_count, cell_under, center_of }
import ./vector { Vector }

// Foam forms more slowly as it nears this much.
const most_flecks = 1000.0

// A smooth wave spins less than this, and a breaking one spins more.
const foaming_spin = 0.055

// How much a fleck ages in a step.
const foam_aging = 0.004
const glitter_aging = 0.0012

// A fleck's age runs from 0 to 1.
pub data Fleck { position: Vector, size: F64, aging: F64, age: F64 = 0.0 }

pub fn Fleck.radius(self) -> F64 { @size * min(min(@age * 10.0, (1.0 - @age) * 2.0), 1.0) }

pub type Foam { pub readonly flecks: List<Fleck> = [], rng: random.Rng = random.new(1) }

pub fn Foam.new() -> Foam { Foam {} }

pub fn Foam.drift(edit self, wetness: [F64], current: Current) {
  for edit fleck in @flecks {
    fleck.position += current.velocity_at(fleck.position)
    is_stranded = wetness[cell_under(fleck.position)] < 0.15
    fleck.age += if is_stranded { 0.02 } else { fleck.aging }
  }

  @flecks.retain(fleck => fleck.age < 1.0)
}

// Has the foam that there is now be gone within this many steps. Even a calm sea has its glitter.
pub fn Foam.fade_within(edit self, steps: Int) {
  for edit fleck in @flecks {
    if fleck.aging > glitter_aging { fleck.aging = 1.0 / F64(steps - 1) }
  }
}

pub fn Foam.whip_up(edit self, wetness: [F64], current: Current) {
  room = 1.0 - F64(@flecks.size) / most_flecks
  for cell in 0..cell_count {
    if wetness[cell] < 0.4 { continue }
    churn = if wetness[cell] < 0.95 { current.spin_at(cell).abs() - foaming_spin } else { 0.0 }
    if churn > 0.0 and @rng.chance(churn * 3.0 * room) {
      size = 0.14 + 0.36 * @rng.float() * @rng.float()
      @flecks.push(Fleck { position: @somewhere_in(cell), size, aging: foam_aging })
    } else if @rng.chance(0.00015) {
      @flecks.push(Fleck { position: @somewhere_in(cell), size: 0.11, aging: glitter_aging })
    }
  }
}

fn Foam.somewhere_in(edit self, cell: Int) -> Vector {
  center_of(cell) + Vector { x: @rng.float() - 0.5, y: @rng.float() - 0.5 }
}
