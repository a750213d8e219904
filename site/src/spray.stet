// Droplets. A wisp of one liquid that's torn too thin for the grid beads up, drifts, and slowly
// sinks or rises until it meets its own side again.
import ./beach { Beach }
import ./current { Current }
import ./glass
import ./grid { Cell, across, cell_at, cell_count, center_of, column_at, columns, row_at, up }
import ./liquid { Droplet }
import ./sea { Kind, Sea }
import ./vector { Vector }

// A cell is part of a wisp if the liquid's share of it is in this range.
const faintest_wisp = 0.04
const thickest_wisp = 0.56

// A streak that lies level for this many columns is the edge of the sea, and not a wisp.
const shortest_level_edge = 6

// These ages are in steps. A new droplet gets time to drift clear of where it came from, and water
// that's stranded in a hollow in the end joins any other there to make a pool.
const youngest_to_rejoin = 40
const oldest_stranded = 1500

// A droplet can't get to a wall that's more columns away than this in one step.
const wall_range = 3

const around = [-across - up, -across, up - across, -up, up, across - up, across, across + up]

fn share_of(kind: Kind, wetness: F64) -> F64 {
  if kind == :water { wetness } else { 1.0 - wetness }
}

pub fn bead_up(edit sea: Sea, wetness: [F64], kind: Kind) {
  claim sea.sealed() == old sea.sealed() and sea.is_open == old sea.is_open
  claim kind == :water or identical(sea.water, old sea.water)

  for cell in across + up..cell_count - across - up {
    if not faintest_wisp < share_of(kind, wetness[cell]) < thickest_wisp { continue }
    if not sea.is_open[cell] or not is_peak(sea, wetness, kind, cell) { continue }
    if is_sea_edge(sea, wetness, kind, cell) { continue }
    sea.condense(kind, patch_around(cell), center_of(cell))
  }
}

// The margin keeps the level edge of a calm sea from being taken for a wisp.
fn is_peak(sea: Sea, wetness: [F64], kind: Kind, cell: Cell) -> Bool {
  peak = share_of(kind, wetness[cell]) - 0.004
  around.all(step => not sea.is_open[cell + step] or share_of(kind, wetness[cell + step]) < peak)
}

// That edge does bunch up into a peak where it runs into the sand. But it goes on level from there,
// and the film that a wave leaves behind follows the slope.
fn is_sea_edge(sea: Sea, wetness: [F64], kind: Kind, cell: Cell) -> Bool {
  if sea.is_open[cell - up] { return false }
  faintest_edge = share_of(kind, wetness[cell]) / 8.0
  [-across, across].any(step => {
    every distance in 1..=shortest_level_edge {
      beside = cell + distance * step
      sea.is_open[beside] and share_of(kind, wetness[beside]) > faintest_edge
    }
  })
}

fn patch_around(cell: Cell) -> List<Cell> {
  var patch: List<Cell> = [cell]
  for step in around { patch.push(cell + step) }
  patch
}

// Whether a point is below the top of a castle, in one of its columns.
pub spec fn is_in_castle(point: Vector, beach: Beach) -> Bool {
  beach.has_castle(column_at(point.x)) and point.y < beach.top_of(column_at(point.x))
}

pub spec fn are_clear_of_castles(droplets: [Droplet], beach: Beach) -> Bool {
  every droplet in droplets { not is_in_castle(droplet.position, beach) }
}

// `down` has a length of 1.
pub fn drift(edit sea: Sea, kind: Kind, current: Current, beach: Beach, down: Vector) {
  claim sea.sealed() == old sea.sealed() and sea.is_open == old sea.is_open
  claim are_clear_of_castles(sea.liquid(kind).droplets, beach)
  claim kind == :water or identical(sea.water.droplets, old sea.water.droplets)

  // A droplet melts only into its own liquid, and never at once. Only water can be trapped away
  // from its own side, so only water may start a new pool, and not until it's old.
  claim before Sea.rejoin(now, melting, index, cell) {
    age = now.liquid(melting).droplets[index].age
    (water, oil) = (now.water.cells[cell], now.oil.cells[cell])
    age > 40 and match melting {
      :water => water > oil or age > 1500
      :oil => oil > water
    }
  }

  homeward = if kind == :water { down } else { down * -1.0 }
  for index in reverse 0..sea.liquid(kind).droplets.size {
    invariant every done in index..sea.liquid(kind).droplets.size {
      not is_in_castle(sea.liquid(kind).droplets[done].position, beach)
    }

    invariant kind == :water or identical(sea.water.droplets, old sea.water.droplets)

    droplet = copy sea.liquid(kind).droplets[index]
    position = next_position(droplet, current, beach, homeward)
    sea.move_droplet(kind, index, position)

    // One that lies on a castle may be in the solid cell that has the castle's top.
    column = column_at(position.x)
    cell = cell_at(column, max(row_at(position.y), beach.walled_rows(column)))
    is_own_side = 10 * sea.liquid(kind).cells[cell] > 7 * sea.units_in(cell)
    is_home = droplet.age >= youngest_to_rejoin and is_own_side
    is_stranded = kind == :water and droplet.age >= oldest_stranded and is_aground(droplet, beach)
    if is_home or is_stranded { sea.rejoin(kind, index, cell) }
  }
}

fn next_position(droplet: Droplet, current: Current, beach: Beach, homeward: Vector) -> Vector {
  claim not is_in_castle(result, beach)

  radius = droplet.radius()
  var position = droplet.position + current.velocity_at(droplet.position)
  position += homeward * (0.018 + 0.03 * radius)
  if is_aground(droplet, beach) {
    position.x += 0.3 * (homeward.x + homeward.y * beach.slope_at(position.x))
  }

  x = kept_from_walls(droplet, position.x, beach).clamp(glass.cork + 1.0, glass.base - 1.0)
  Vector { x, y: position.y.clamp(resting_height(beach, x, radius), glass.top_at(x) - 1.0) }
}

// As near to `x` as a droplet can get, between any castle walls that rise above it.
fn kept_from_walls(droplet: Droplet, x: F64, beach: Beach) -> F64 {
  here = column_at(droplet.position.x)
  var least = F64.min_value(), most = F64.max_value()
  for column in max(here - wall_range, 0)..min(here + wall_range + 1, columns) {
    if not beach.has_castle(column) or beach.top_of(column) <= droplet.position.y { continue }
    if column < here { least = F64(column + 1) + droplet.radius() }
    if column > here { most = min(most, F64(column) - droplet.radius()) }
  }

  if least <= most { x.clamp(least, most) } else { droplet.position.x }
}

fn resting_height(beach: Beach, x: F64, radius: F64) -> F64 {
  if beach.has_castle(column_at(x)) { return beach.top_of(column_at(x)) + radius }
  beach.height_at(x) + radius * 0.7
}

fn is_aground(droplet: Droplet, beach: Beach) -> Bool {
  droplet.position.y < resting_height(beach, droplet.position.x, droplet.radius()) + 0.2
}
