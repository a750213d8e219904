import ./helpers/seas { build_castle }
import ./sea { sea_level }

const down = Vector { y: -1.0 }

fn bead_up_both(edit sea: Sea) {
  wetness = List.filled_by(cell_count, cell => sea.wetness(cell))
  for kind in Kind.all { bead_up(edit sea, wetness, kind) }
}

// Trades a little of the deep water for oil, which leaves a wisp of each in the other.
fn sea_with_wisps(water_at: Cell) -> Sea {
  var sea = Sea(Beach(:strand))
  sea.pour(cell_at(70, 12), water_at, 0, 3000)
  bead_up_both(edit sea)
  sea
}

fn steps_to_rejoin(edit sea: Sea, kind: Kind) -> Int {
  (current, beach) = (Current(sea.is_open), Beach(:strand))
  var steps = 0
  while not sea.liquid(kind).droplets.is_empty() and steps < 5000 {
    drift(edit sea, kind, current, beach, down)
    steps += 1
  }

  steps
}

test "a calm sea sheds nothing" {
  var sea = Sea(Beach(:strand))
  bead_up_both(edit sea)
  expect sea.water.droplets.is_empty() and sea.oil.droplets.is_empty()
}

test "a wisp of either liquid becomes one droplet, with all of its units" {
  sea = sea_with_wisps(cell_at(70, 42))
  expect sea.water.droplets == [Droplet { units: 3000, position: Vector { x: 70.5, y: 42.5 } }]
  expect sea.oil.droplets == [Droplet { units: 3000, position: Vector { x: 70.5, y: 12.5 } }]
}

test "water sinks and oil rises, and each takes seconds to get home" {
  var sea = sea_with_wisps(cell_at(70, 42))
  expect 480 < steps_to_rejoin(edit sea, each(Kind.water, Kind.oil)) < 720
}

test "a droplet that lands on the dunes rolls back to the sea" {
  var sea = sea_with_wisps(cell_at(190, 46))
  expect steps_to_rejoin(edit sea, :water) < oldest_stranded
  expect sea.water.cells[cell_at(155, 0)..].sum() < 1000
}

// A droplet that's been adrift for longer than one that's stranded would wait.
fn sea_with_old_droplet(kind: Kind, position: Vector) -> Sea {
  var sea = sea_with_wisps(cell_at(70, 42))
  for _ in 0..oldest_stranded { sea.move_droplet(kind, 0, position) }
  sea
}

test "an old droplet makes a pool if it's lying on the sand, and not if it's still falling" {
  beach = Beach(:strand)
  is_on_sand = each(false, true)
  var sea = sea_with_old_droplet(:water, Vector {
    x: 190.5,
    y: if is_on_sand { beach.height_at(190.5) } else { 55.0 },
  })

  drift(edit sea, :water, Current(sea.is_open), beach, down)
  expect sea.water.droplets.is_empty() == is_on_sand
  expect sea.water.cells[cell_at(185, 0)..].sum() == if is_on_sand { 3000 } else { 0 }
}

test "an old droplet of oil that touches the sea bed still rises to the oil" {
  var sea = sea_with_old_droplet(:oil, Vector { x: 100.5, y: Beach(:strand).height_at(100.5) })
  before = copy sea.oil.cells
  expect steps_to_rejoin(edit sea, :oil) > 360
  gainers =
    List.filled_by(cell_count, cell => cell).filter(cell => sea.oil.cells[cell] > before[cell])
  expect gainers.size == 1 and center_of(gainers[0]).y > sea_level
}

// In these tests the castle stands on columns 171 to 179, with its top at 43.5.
test "a droplet that rolls down to a castle stops at its wall, and in the end makes a pool" {
  var sea = sea_with_wisps(cell_at(190, 46)), last = Vector {}
  beach = build_castle(edit sea, 175)
  current = Current(sea.is_open)
  while sea.water.droplets.first() is some(droplet) {
    expect droplet.position.x - droplet.radius() > 179.999
    last = droplet.position
    drift(edit sea, :water, current, beach, down)
  }

  expect last.x < 180.5 and sea.water.cells[cell_at(180, 0)..cell_at(181, 0)].sum() == 3000
}

test "a droplet that's where a castle is built is lifted onto it, and rolls home" {
  var sea = sea_with_wisps(cell_at(176, 40)), steps = 0
  beach = build_castle(edit sea, 175)
  current = Current(sea.is_open)
  drift(edit sea, :water, current, beach, down)
  while sea.water.droplets.first() is some(droplet) {
    expect droplet.position.x < 171.0 or droplet.position.y > 43.5
    drift(edit sea, :water, current, beach, down)
    steps += 1
  }

  expect 100 < steps < oldest_stranded and sea.water.cells[cell_at(155, 0)..].sum() < 1000
}

test "an old droplet that lies on a castle melts into the cell above it" {
  var sea = sea_with_old_droplet(:water, Vector { x: 175.5, y: 43.6 })
  beach = build_castle(edit sea, 175)
  drift(edit sea, :water, Current(sea.is_open), beach, down)
  expect sea.water.droplets.is_empty() and sea.water.cells[cell_at(175, 44)] == 3000
}
