// How the sea settles, in place of the physics. The droplets melt, the highest water that's out of
// place fills the lowest gaps, and the oil does the opposite. So crests sink as troughs rise.
// calm.stet says when each of its steps is taken.
import ./grid { Cell, cell_at, cell_count, column_at, columns, rows }
import ./liquid { units_per_cell }
import ./pools
import ./sea { Kind, Sea }

// For Calm that's a second and a quarter, which leaves time for the page's figures to catch up.
pub const settling_steps = 150

// The droplets are gone after this many of those steps.
pub const melting_steps = 50

const bottom_up = List.filled_by(cell_count, i => cell_at(i % columns, i / columns))
const top_down = bottom_up.reversed()

// `water` is how many units each cell is to end with.
pub type Settling { water: List<Int>, pub readonly steps_done: Int = 0 }
  claim 0 <= @steps_done <= settling_steps

pub fn Settling.new(sea: Sea) -> Settling {
  claim result.steps_done == 0

  Settling { water: pools.resting_water(sea) }
}

// Once it's done, it leaves the sea just as it is.
pub fn Settling.advance(edit self, edit sea: Sea) {
  claim sea.sealed() == old sea.sealed() and sea.is_open == old sea.is_open
  claim @steps_done == min(old @steps_done + 1, settling_steps)
  claim old @steps_done < settling_steps or identical(sea, old sea)

  claim if @steps_done >= melting_steps and old @steps_done < settling_steps {
    sea.has_no_droplets()
  }

  // It makes no droplet, and moves none.
  claim every kind: Kind {
    every droplet in sea.liquid(kind).droplets {
      any was in old sea.liquid(kind).droplets { identical(droplet, was) }
    }
  }

  if @steps_done >= settling_steps { return }
  for kind in Kind.all {
    melt_droplets(edit sea, kind, max(melting_steps - @steps_done, 1))
    @move_into_place(edit sea, kind)
  }

  @steps_done += 1
}

// Each goes to its own side of its column, where it's out of sight until it's moved into place.
fn melt_droplets(edit sea: Sea, kind: Kind, steps_left: Int) {
  claim steps_left > 1 or sea.liquid(kind).droplets.is_empty()
  claim if kind == :water {
    identical(sea.oil, old sea.oil)
  } else {
    identical(sea.water, old sea.water)
  }

  claim every droplet in sea.liquid(kind).droplets {
    any was in old sea.liquid(kind).droplets { identical(droplet, was) }
  }

  count = sea.liquid(kind).droplets.size
  for index in reverse count - count.ceil_div(steps_left)..count {
    invariant sea.liquid(kind).droplets.size == index

    column = column_at(sea.liquid(kind).droplets[index].position.x)
    row = if kind == :water { sea.floor_of(column) } else { sea.ceiling_of(column) }
    if not sea.is_open[cell_at(column, row)] { panic("no sand reaches the top of the glass") }
    sea.rejoin(kind, index, cell_at(column, row))
  }
}

// How many more units of a liquid a cell has than it's to end with.
fn Settling.excess(self, sea: Sea, kind: Kind, cell: Cell) -> Int {
  if not sea.is_open[cell] { return 0 }
  wanted = if kind == :water { @water[cell] } else { units_per_cell - @water[cell] }
  sea.liquid(kind).cells[cell] - wanted
}

fn Settling.move_into_place(self, edit sea: Sea, kind: Kind) {
  claim identical(sea.water.droplets, old sea.water.droplets)
    and identical(sea.oil.droplets, old sea.oil.droplets)

  sources = if kind == :water { top_down[..] } else { bottom_up[..] }
  sinks = if kind == :water { bottom_up[..] } else { top_down[..] }
  misplaced = sources.sum(cell => max(@excess(sea, kind, cell), 0))

  // It slows as it goes, and the last step moves all that's left.
  var allowance = (3 * misplaced).ceil_div(settling_steps - @steps_done + 2)
  var source = 0, sink = 0
  while allowance > 0 and source < cell_count and sink < cell_count {
    spare = @excess(sea, kind, sources[source])
    lack = -@excess(sea, kind, sinks[sink])
    if spare <= 0 {
      source += 1
    } else if lack <= 0 {
      sink += 1
    } else {
      units = min(min(spare, lack), allowance)
      sea.send(kind, sources[source], sinks[sink], units)
      allowance -= units
    }
  }
}
