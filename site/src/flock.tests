import ./helpers { flat_shore }
import ./shore { Side }

const frame = 1.0 / 60.0

fn wait_beside(edit flock: Flock, edge: Int, seconds: Int) {
  shore = flat_shore(column => column <= edge)
  for _ in 0..seconds * 60 { flock.advance(shore, frame) }
}

fn new_flock() -> Flock { Flock(flat_shore(column => column <= 140)) }

test "beside a calm sea the birds keep their own distances, and find nothing" {
  var flock = new_flock()
  wait_beside(edit flock, 140, 10)
  for member in flock.members {
    expect member.name.margin < member.bird.column() - 140 <= member.name.margin + 9
    expect member.morsels == 0
  }
}

test "a wave that goes out leaves a meal for every bird, but not for long" {
  var flock = new_flock()
  wait_beside(edit flock, 140, 1)
  wait_beside(edit flock, 105, 14)
  expect flock.members.all(member => member.morsels > 0)
  eaten = flock.members.map(member => member.morsels)
  wait_beside(edit flock, 105, 5)
  expect flock.members.map(member => member.morsels) == eaten
}

test "each morsel is eaten once, and the sand that it was in stays damp" {
  var flock = new_flock()
  wait_beside(edit flock, 140, 1)
  wait_beside(edit flock, 105, 5)
  emptied = flock.patches[..141].filter(patch => not patch.has_morsel)
  expect emptied.size > 0 and emptied.size == flock.members.sum(member => member.morsels)
  expect emptied.all(patch => patch.dampness > 0.6)
}

test "a bird takes the morsel that's three columns ahead of its feet" {
  (shore, facing) = (flat_shore(_ => false), each(Side.left, Side.right))
  var member = newcomer(:dot, shore), patches = List.filled(columns, Patch { has_morsel: true })
  member.bird = Bird { ..member.bird, facing, activity: :feeding, activity_time: 0.25 }
  member.bird.position.x = 120.5
  member.advance(shore, edit patches, frame)
  expect member.morsels == 1 and patches.count(patch => not patch.has_morsel) == 1
  expect not patches[if facing == :left { 117 } else { 123 }].has_morsel
}

test "the flock runs from a rising sea, unless a dune hides it" {
  var flock = new_flock(), runners = Set<Name>()
  is_hidden = each(false, true)
  for tick in 0..180 {
    var shore = flat_shore(column => column <= 112 + tick / 6)
    if is_hidden { shore.spots[143].sand = 300 }
    flock.advance(shore, frame)
    for member in flock.members {
      if member.bird.activity is :running | :flying { runners.add(member.name) }
    }
  }

  expect runners.size == if is_hidden { 0 } else { 5 }
}

test "each bird of the flock has its own temper" {
  for member in new_flock().members {
    (name, temper) = (member.name, member.bird.temper)
    expect temper
      == Temper { margin: name.margin, lead_time: name.lead_time, probe_time: name.probe_time }
  }
}

test "birds edge apart, even from the very same spot, unless they're hemmed in" {
  places = [100.0, 100.0, 120.0, 124.0, 128.0, 150.0]
  expect List.filled_by(6, index => crowding(places, index)) == [-6.5, 6.5, -6.5, 0.0, 6.5, 0.0]
}
