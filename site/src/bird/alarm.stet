// How near a bird lets the water come, and whether it can then get away on foot.
part of bird

// A wave that's within this many columns of alarming a bird will do so before the bird could get
// far with a stab or a dash, so it starts neither.
const wary_slack = 10

// How near the front on one side may come before the bird flees. It wants more room from water that
// it's already fleeing, unless that's calm and it has come to tolerate all that it can.
pub fn Bird.alarm_distance(self, side: Side) -> Int {
  claim result > reach

  lead = (@lookout(side).speed * @temper.lead_time).to_int_clamped(-@temper.margin / 2, 40)
  wanted = min(@temper.margin + lead, @share_of_sand(side))
  is_calm = not @lookout(side).is_surging()
  given_up = if is_calm { @tolerance } else { @weariness }
  settled_for = (F64(wanted) * (1.0 - given_up)).round().to_int_clamped(0, 100)
  is_fleeing = @activity == :flying or (@activity == :running and @facing != side)
  max(settled_for, reach + 1)
    + if is_fleeing and not (is_calm and @tolerance == 1.0) { 4 } else { 0 }
}

// As the dry sand runs short every bird lets the water come closer, so that they spread out over
// what's left and don't all pile up against the glass.
fn Bird.share_of_sand(self, side: Side) -> Int {
  front = @front(side) else return sight_range
  far_end = if side == :left { rightmost } else { leftmost }
  sand_left = (column_at(far_end) - front.column).abs()

  // The most timid bird that there could be would want all of it.
  sand_left * (@temper.margin + 6) / 36
}

// This is given no shore, so water that the bird can't see can't alarm it.
pub fn Bird.is_alarmed_from(self, side: Side) -> Bool {
  claim result == @sees_too_near(side)

  @slack(side) is some(slack) and slack <= 0
}

// How many columns nearer the front on one side would have to be to alarm it.
fn Bird.slack(self, side: Side) -> Int? { (try @front(side)).distance - @alarm_distance(side) }

// The front that's nearest to alarming a bird, which is the one that it attends to.
data Worry { side: Side, slack: Int }

fn Bird.worry(self) -> Worry? {
  match (@slack(:left), @slack(:right)) {
    (some(left), some(right)) if right < left => Worry { side: :right, slack: right }
    (some(slack), _) => Worry { side: :left, slack }
    (none, some(slack)) => Worry { side: :right, slack }
    (none, none) => none
  }
}

// Whether a wave on one side is about to alarm it.
fn Bird.is_wary_of(self, side: Side) -> Bool {
  @lookout(side).is_surging() and @slack(side) is some(slack) and slack < wary_slack
}

fn Bird.is_wary(self) -> Bool { @is_wary_of(:left) or @is_wary_of(:right) }

// Whether it has to run or fly, or none if it's safe where it stands.
fn Bird.way_to_flee(self, shore: Shore) -> Activity? {
  if shore.is_covered(@column()) { return :flying }
  if @activity == :flying and not @has_landed(shore) { return :flying }
  worry = try @worry()
  if worry.slack > 0 { return none }
  if @has_way_out(worry.side, shore) { :running } else { :flying }
}

fn Bird.has_way_out(self, from: Side, shore: Shore) -> Bool {
  away = from.opposite()
  is_cornered = not leftmost < @position.x + F64(away.step) < rightmost
  has_run_into_it = (@activity == :running or @has_just_bolted()) and @facing == from
  is_between_waves = has_run_into_it or @is_alarmed_from(away)
  not (is_cornered or is_between_waves or shore.is_covered(@column() + away.step * reach))
}

fn Bird.has_just_bolted(self) -> Bool { @has_turned_to_run and @facing_time < resolve_time }

// Flying makes a bird settle for less room, and on the ground it slowly gets over that.
fn Bird.tire_or_rest(edit self, shore: Shore, seconds: F64) {
  change = seconds * if @activity == :flying { 0.08 } else { -0.03 }
  @weariness = (@weariness + change).clamp(0.0, 1.0)
  if @activity == :flying or @has_room_to_spare(shore) {
    @tolerance = (@tolerance + change).clamp(0.0, 1.0)
  }
}

// Whether the sand that it's on is wide enough that a run from one shore would stop well short of
// alarm at the other.
fn Bird.has_room_to_spare(self, shore: Shore) -> Bool {
  first = max(@column() - 10, column_at(leftmost))
  last = min(@column() + 10, column_at(rightmost))
  (left, right) = (@alarm_distance(:left) + 6, @alarm_distance(:right) + 6)
  shore.nearest_dry(@column(), left, right, first, last) is not none
}
