import math { tau }
import ./helpers/birds { expect_no_dithering, has_pair_within, is_chasing_out, is_piled_up }
import ./helpers/shores { flat_shore, sloping_shore, up_from, with_castle }
import ./shore { Side, Spot }

const frame = 1.0 / 60.0

fn wait_beside(edit flock: Flock, edge: Int, seconds: Int) {
  shore = flat_shore(column => column <= edge)
  for _ in 0..seconds * 60 { flock.advance(shore, frame) }
}

fn new_flock() -> Flock { Flock(flat_shore(column => column <= 140)) }

test "beside a calm sea the birds keep their own distances, and find nothing" {
  var flock = new_flock()
  wait_beside(edit flock, 140, 10)
  for member in flock.members {
    expect member.name.margin < member.bird.column() - 140 <= member.name.margin + 9
    expect member.morsels == 0
  }
}

test "a wave that goes out leaves a meal for every bird, but not for long" {
  var flock = new_flock()
  wait_beside(edit flock, 140, 1)
  wait_beside(edit flock, 105, 14)
  expect flock.members.all(member => member.morsels > 0)
  eaten = flock.members.map(member => member.morsels)
  wait_beside(edit flock, 105, 5)
  expect flock.members.map(member => member.morsels) == eaten
}

test "each morsel is eaten once, and the sand that it was in stays damp" {
  var flock = new_flock()
  wait_beside(edit flock, 140, 1)
  wait_beside(edit flock, 105, 5)
  emptied = flock.patches[..141].filter(patch => not patch.has_morsel)
  expect emptied.size > 0 and emptied.size == flock.members.sum(member => member.morsels)
  expect emptied.all(patch => patch.dampness > 0.6)
}

test "a bird takes the morsel that's three columns ahead of its feet" {
  (shore, facing) = (flat_shore(_ => false), each(Side.left, Side.right))
  var member = newcomer(:dot, 120.5, shore)
  var patches = List.filled(columns, Patch { has_morsel: true })
  member.bird = Bird { ..member.bird, facing, activity: :feeding, activity_time: 0.25 }
  member.advance(shore, [], edit patches, frame)
  expect member.morsels == 1 and patches.count(patch => not patch.has_morsel) == 1
  expect not patches[if facing == :left { 117 } else { 123 }].has_morsel
}

test "the flock runs from a rising sea, unless a dune hides it" {
  var flock = new_flock(), runners = Set<Name>()
  is_hidden = each(false, true)
  for tick in 0..180 {
    var shore = flat_shore(column => column <= 112 + tick / 6)
    if is_hidden { shore.spots[143].sand = 300 }
    flock.advance(shore, frame)
    for member in flock.members {
      if member.bird.activity is :running | :flying { runners.add(member.name) }
    }
  }

  expect runners.size == if is_hidden { 0 } else { 5 }
}

test "each bird of the flock has its own temper" {
  for member in new_flock().members {
    (name, temper) = (member.name, member.bird.temper)
    expect temper
      == Temper { margin: name.margin, lead_time: name.lead_time, probe_time: name.probe_time }
  }
}

// In quarters of a column.
type Offset = Int where 0 <= it <= 24

fn huddled_at(x: F64, offsets: [Offset; 5]) -> Flock {
  Flock.placed(flat_shore(_ => false), offsets.map(offset => x + F64(offset) / 4.0))
}

// The last few put the sea out of sight.
type Edge = Int where 95 <= it <= 145

test "birds that are huddled on open sand step apart without dithering, and all feed" (
  offsets: [Offset; 5],
  edge: Edge,
) {
  var flock = huddled_at(170.0, offsets), steps = List<List<Bird>>()
  shore = flat_shore(column => column <= edge)
  for _ in 0..6 * 120 {
    flock.advance(shore, 1.0 / 120.0)
    steps.push(flock.members.map(member => member.bird))
  }

  expect not steps.any(birds => has_pair_within(birds, 4.0, [:feeding, :watching]))
  for i in 0..5 {
    expect steps.any(birds => birds[i].activity == :feeding)
    expect_no_dithering(steps.map(birds => birds[i]))
  }
}

test "a bird in a huddle escapes a wave just as it would alone" (offsets: [Offset; 5], side: Side) {
  var flock = huddled_at(120.0, offsets)
  for step in 0..300 {
    shore = flat_shore(column => (column - 123) * side.step >= 40 - step / 2)
    before = copy flock
    flock.advance(shore, frame)
    for i, member in flock.members {
      var alone = Flock { ..before, members: [before.members[i]] }
      alone.advance(shore, frame)
      birds = [member.bird, alone.members[0].bird]
      if birds.any(bird => bird.activity is :running | :flying) { expect birds[0] == birds[1] }
    }
  }
}

type Width = Int where 12 <= it <= 30

test "on a small island the flock stays down, doesn't dither, and takes turns to feed" (
  width: Width,
) {
  var flock = huddled_at(60.0, [0; 5]), steps = List<List<Bird>>()
  shore = flat_shore(column => not 150 <= column < 150 + width)
  for step in 0..45 * 120 {
    flock.advance(shore, 1.0 / 120.0)
    if step >= 20 * 120 { steps.push(flock.members.map(member => member.bird)) }
  }

  expect not steps.any(birds => birds.any(bird => bird.activity is :running | :flying))
  for i in 0..5 {
    expect steps.any(birds => birds[i].activity == :feeding)
    expect_no_dithering(steps.map(birds => birds[i]))
  }
}

// The gaps are between the sea and the first castle, and then between one castle and the next.
type Gap = Int where 0 <= it <= 16
type Castles = Int where 1 <= it <= 3

fn expect_to_feed_among_castles(gaps: [Gap], offsets: [Offset; 5]) {
  var shore = flat_shore(column => column <= 105), last = 105
  for gap in gaps {
    shore = with_castle(shore, last + gap + 5)
    last += gap + 9
  }

  var flock = huddled_at(F64(last), offsets), steps = List<List<Bird>>()
  for step in 0..30 * 120 {
    flock.advance(shore, 1.0 / 120.0)
    if step >= 5 * 120 { steps.push(flock.members.map(member => member.bird)) }
  }

  for i in 0..5 {
    path = steps.map(birds => birds[i])
    expect path.all(bird => bird.activity != :flying and bird.position.y >= bird.ground(shore))
    expect path.count(bird => bird.activity == :feeding) > 120
    expect_no_dithering(path)
  }
}

test "wherever castles stand, no bird dithers or flies from a calm sea, and each gets to feed" (
  gaps: [Gap; 3],
  castles: Castles,
  offsets: [Offset; 5],
) {
  expect_to_feed_among_castles(gaps[..castles], offsets)
}

test "a bird doesn't trek past every castle for a place to feed, when there's one just behind it" {
  expect_to_feed_among_castles([8, 14, 15], [0; 5])
}

test "a bird that glimpses a calm sea as it hops at a wall doesn't keep hopping there unfed" {
  expect_to_feed_among_castles([0, 6], [0; 5])
}

// From one to three castles on a sloping beach. The first one's foot is 90 columns inland.
data Fort { sea: Side, count: Castles, gaps: [Gap; 2] }

const foot = 90
const beach_length = 159

fn Fort.middles(self) -> List<Int> {
  List.filled_by(@count, i => foot + 4 + 9 * i + @gaps[..i].sum())
}

fn Fort.back(self) -> Int { foot + 9 * @count + @gaps[..@count - 1].sum() }
fn Fort.shore(self, edge: Int) -> Shore { sloping_shore(@sea, edge, @middles()) }

// Each bird stands in the middle of a column that's so far inland.
fn Fort.flock_on(self, shore: Shore, inland: [Int]) -> Flock {
  Flock.placed(shore, inland.map(distance => F64(up_from(@sea, distance)) + 0.5))
}

fn Fort.flock_behind(self, offsets: [Offset; 5]) -> Flock {
  @flock_on(@shore(0), offsets.map(offset => @back() + offset / 3))
}

// How many columns short of the castles the water stops.
type Shortfall = Int where 1 <= it <= 60

test "until a bird sees the water behind some castles, where it is makes no difference" (
  fort: Fort,
  offsets: [Offset; 5],
  shortfalls: [Shortfall; 2],
) {
  shores = shortfalls.map(shortfall => fort.shore(foot - shortfall))
  var flocks = List.filled(2, fort.flock_behind(offsets))
  for _ in 0..10 * 60 {
    for i, edit flock in flocks { flock.advance(shores[i], frame) }
    birds = flocks.map(flock => flock.members.map(member => member.bird))
    if (birds[0] + birds[1]).any(bird => bird.front(fort.sea) is not none) { return }
    expect birds[0] == birds[1]
  }
}

// The sea comes up to the castles or stops short of them, and goes out by its run. Its period is in
// tenths of a second, and it starts so many tenths of the way through one.
type Short = Int where 1 <= it <= 15
type Run = Int where 45 <= it <= 70
type Period = Int where 60 <= it <= 90
type Phase = Int where 0 <= it <= 9
data Surf { shortfall: Short, run: Run, period: Period, phase: Phase }

fn Surf.edge_at(self, step: Int) -> Int {
  turns = F64(step) / F64(6 * @period) + F64(@phase) / 10.0
  foot - @shortfall - (F64(@run) * (0.5 - 0.5 * (tau * turns).cos())).round().to_int_clamped()
}

// What the flock did in one wave, and who fed on the seaward side of every castle.
data Showing { has_chased: Bool = false, diners: Set<Name> = Set() }

fn meet_wave(edit flock: Flock, fort: Fort, surf: Surf) -> Showing {
  var showing = Showing {}
  for step in 0..6 * surf.period {
    flock.advance(fort.shore(surf.edge_at(step)), frame)
    for member in flock.members {
      bird = member.bird
      expect bird.activity != :flying
      if is_chasing_out(bird, fort.sea) { showing.has_chased = true }
      is_seaward = (bird.column() - up_from(fort.sea, foot)) * fort.sea.step > 0
      if is_seaward and bird.activity == :feeding { showing.diners.add(member.name) }
    }
  }

  showing
}

fn expect_to_follow_surf(fort: Fort, surf: Surf, offsets: [Offset; 5]) {
  var flock = fort.flock_behind(offsets)
  waves = List.filled_by(10, _ => meet_wave(edit flock, fort, surf))
  expect waves.count(wave => wave.has_chased and not wave.diners.is_empty()) >= 8
  expect Name.all.all(name => waves.any(wave => wave.diners.has(name)))
  expect flock.members.sum(member => member.morsels) >= 30
}

test "wherever castles stand, the birds come over them on foot to chase each wave and feed" (
  fort: Fort,
  surf: Surf,
  offsets: [Offset; 5],
) {
  set_time_limit(120s)
  expect_to_follow_surf(fort, surf, offsets)
}

test "a bird sets off over castles that reach further than it can see" {
  fort = Fort { sea: each(Side.left, Side.right), count: 3, gaps: [15, 12] }
  expect_to_follow_surf(fort, Surf { shortfall: 6, run: 50, period: 78, phase: 7 }, [24; 5])
}

test "a bird whose looks keep falling at high water still finds out that there are waves" {
  fort = Fort { sea: :left, count: 1, gaps: [0, 0] }
  surf = Surf { shortfall: each(7, 10), run: each(46, 51), period: each(85, 87), phase: each(8, 9) }
  expect_to_follow_surf(fort, surf, [24, 7, 13, 24, 5])
}

test "birds that set off over a castle in a lump soon string out" {
  shore = sloping_shore(:left, 30, [foot + 4])
  var flock = Flock.placed(shore, [160.5; 5])
  for _ in 0..60 { flock.advance(shore, frame) }
  birds = flock.members.map(member => member.bird)
  expect birds.all(bird => bird.activity == :scouting) and not is_piled_up(birds)
}

// How many columns of beach there are behind the last castle.
type Yard = Int where 11 <= it <= 30

test "beside a calm sea, the flock spends under a quarter of its time walking on castles" (
  fort: Fort,
  yard: Yard,
  shortfall: Short,
  offsets: [Offset; 5],
) {
  set_time_limit(120s)
  shift = beach_length - yard - fort.back()
  middles = fort.middles().map(middle => middle + shift)
  shore = sloping_shore(fort.sea, foot + shift - shortfall, middles)
  var flock = fort.flock_on(shore, offsets.map(offset => beach_length - offset / 3))
  var frames_pacing = 0
  for _ in 0..60 * 60 {
    flock.advance(shore, frame)
    for member in flock.members {
      bird = member.bird
      expect bird.activity != :flying
      if bird.is_on_castle(shore) and bird.activity.speed > 0.0 { frames_pacing += 1 }
    }
  }

  expect 4 * frames_pacing < 5 * 60 * 60
}

// How many columns of water lie behind a castle, and how far inland a bird starts from the sea.
type Puddle = Int where 0 <= it <= 14
type Start = Int where 0 <= it <= 80

fn Fort.shore_with_puddles(self, edge: Int, puddles: [Puddle; 3]) -> Shore {
  var shore = @shore(edge)
  for i, middle in @middles() {
    crest = sloping_shore(@sea, middle + 4 + puddles[i], []).spots[up_from(@sea, middle)].crest
    for inland in middle + 5..middle + 5 + puddles[i] {
      edit spot = shore.spots[up_from(@sea, inland)]
      if spot.has_castle { break }
      spot = Spot { ..spot, crest, is_covered: true }
    }
  }

  shore
}

test "beside any calm sea, castles and pools, each bird feeds every minute if there's sand for it" (
  fort: Fort,
  shortfall: Short,
  puddles: [Puddle; 3],
  starts: [Start; 5],
) {
  set_time_limit(120s)
  shore = fort.shore_with_puddles(foot - shortfall, puddles)
  inland = starts.map(start => min(foot - shortfall + start, beach_length))
  var flock = fort.flock_on(shore, inland), last_fed = [0; 5]
  has_sand = any column in 42..=201 {
    shore.is_dry_around(column, 5) and not shore.has_castle_near(column, 3)
  }

  for tick in 0..90 * 60 {
    flock.advance(shore, frame)
    for i, member in flock.members {
      if member.bird.activity == :feeding { last_fed[i] = tick }
      expect tick - last_fed[i] < 60 * 60 or not has_sand
    }
  }
}
