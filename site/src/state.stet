// What the page knows, and everything that a person can do to it.
import ./beach { Shape }
import ./camera { Camera }
import ./castle { Castle, Flag }
import ./flock { Member }
import ./grid { column_at }
import ./grip { Grip, Hover, Tool }
import ./motion { Pose, Swell }
import ./plot { Plot, Refusal }
import ./scene { Count, Handling, Scene }
import ./trowel { Trowel }
import ./vector { Vector }
import ./viewpoint { Viewpoint }
import ./world { World }

// The world stays in Wasm, where a var can't hold it, so these wait for the next frame.
var wants_shake = false
var wants_calm = false
var wanted_shape: Shape? = none
var wanted_castles: List<Int> = []

pub var pose = Pose {}

// The figures are brought up to date only this often, since they couldn't be read at every frame.
const report_interval = 0.25

pub data Report {
  seconds: F64 = 0.0,
  water: Count = Count {},
  oil: Count = Count {},
  members: List<Member> = [],
  castles: List<Castle> = [],
  most_waves: Int = 0,
}

pub var report = Report {}

pub var swell: Swell = if Window.matches_media("(prefers-reduced-motion: reduce)") {
  :still
} else {
  :surf
}

pub var tool = Tool.tip
pub var is_paused = false
pub var is_close = false
pub var shows_sight = false
pub var shows_about = false
pub var viewpoint = Viewpoint {}

// This is none once the sand has been shaped by hand.
pub var shape: Shape? = :strand

pub var grip: Grip? = none
var hover: Hover? = none

// Where a castle would be built, and why the last one wasn't.
pub var outline: Plot? = none
pub var refusal: Refusal? = none

// The outline would hide a castle that's just been built, so it goes until it's next moved.
var has_just_built = false

pub table Arrow | key: Str     | x: F64 | y: F64 {
  left          | "ArrowLeft"  | -1.0   | 0.0
  right         | "ArrowRight" | 1.0    | 0.0
  up            | "ArrowUp"    | 0.0    | 1.0
  down          | "ArrowDown"  | 0.0    | -1.0
}

var held_arrows = Set<Arrow>()

// This shows once an arrow has been pressed with the shaping tool, until the pointer takes over.
// With the building tool it isn't drawn, but carries the outline.
pub var trowel: Trowel? = none

pub fn advance(edit bottle: World, seconds: F64) -> Scene {
  if replace(edit @wants_shake, false) { bottle.shake() }
  if @wanted_shape.take() is some(wanted) { bottle.choose_beach(wanted) }
  for middle in replace(edit @wanted_castles, []) {
    @refusal = bottle.build(middle)
    @has_just_built = @refusal is none
    if @has_just_built { @is_paused = false }
  }

  // This comes last, or a beach or a castle that was asked for just before would cut it short.
  if replace(edit @wants_calm, false) { bottle.calm_down() }
  if handling().finger is not none { @shape = none }

  // An outline can be lined up in a pause.
  if (@tool == :build or not @is_paused) and edit @trowel is some(trowel) {
    trowel.slide(arrows_push(), seconds)
  }

  if not @is_paused { bottle.advance(handling(), seconds) }

  latest = bottle.scene()
  @pose = latest.pose

  // The camera keeps still under a pointer, or the sand would be shaped in the wrong place.
  if @grip is none { @viewpoint.follow(latest, @is_close, seconds) }
  @outline = none
  if not @has_just_built and aimed_column() is some(middle) { @outline = bottle.plot_at(middle) }
  if @refusal == :too_many and latest.castles.size < Flag.all.size { @refusal = none }
  is_due = @report.members.is_empty() or latest.seconds >= @report.seconds + report_interval
  has_castle_news = latest.castles.size != @report.castles.size
  if is_due or has_castle_news or @is_paused { @report = report_of(latest) }
  latest
}

fn report_of(latest: Scene) -> Report {
  Report {
    seconds: latest.seconds,
    water: latest.water,
    oil: latest.oil,
    members: latest.members,
    castles: latest.castles,
    most_waves: latest.most_waves,
  }
}

fn aimed_column() -> Int? {
  if @tool != :build { return none }
  if @trowel is some(trowel) { return column_at(trowel.x) }
  (try @hover).column(@viewpoint.shot(@pose), @pose)
}

fn handling() -> Handling {
  if @grip is some(grip) {
    return Handling { held: grip.held_pose(), finger: grip.finger() }
  }

  if @tool == :shape and @trowel is some(trowel) {
    return Handling { swell: @swell, finger: trowel.finger(arrows_push()) }
  }

  if @tool != :tip or @held_arrows.is_empty() { return Handling { swell: @swell } }
  Handling { held: Pose { tilt: -arrows_push().x * motion.steepest_tilt } }
}

fn arrows_push() -> Vector {
  var push = Vector {}
  for arrow in @held_arrows { push += Vector { x: arrow.x, y: arrow.y } }
  push
}

pub fn toggle_pause() { @is_paused = not @is_paused }
pub fn toggle_close_up() { @is_close = not @is_close }
pub fn show_about(is_shown: Bool) { @shows_about = is_shown }
pub fn toggle_sight() { @shows_sight = not @shows_sight }

// Whatever is done to the bottle ends a pause, since otherwise nothing would seem to happen.
pub fn shake() {
  @is_paused = false
  @wants_shake = true
  @wants_calm = false
}

pub fn calm_down() {
  if handling().has_hand_on() { return }
  choose_swell(:still)
  @wants_calm = true
}

pub fn choose_swell(chosen: Swell) {
  @is_paused = false
  @swell = chosen
}

pub fn choose_beach(chosen: Shape) {
  @is_paused = false
  @shape = chosen
  @wanted_shape = chosen
  @wanted_castles = []
  @refusal = none
}

// The arrows mean something else to each tool, so a change lets go of them.
pub fn choose_tool(chosen: Tool) {
  if chosen == @tool { return }
  @tool = chosen
  @has_just_built = false
  @refusal = none
  @trowel = none
  @held_arrows = Set<Arrow>()
}

// Someone who has no pointer over the picture still needs to see where ↑ would build.
pub fn choose_next_tool() {
  choose_tool(Tool.all[(Int(@tool) + 1) % Tool.all.size])
  if @tool == :build and @hover is none { @trowel = Trowel {} }
}

// A second finger is ignored until the first lets go. The same pointer may press again, since a
// menu can swallow its release.
pub fn press(event: PointerEvent) {
  if event.button != 0 or (@grip is some(held) and held.pointer != event.id) { return }
  @trowel = none
  here = hover_of(event)
  @hover = here

  // Building doesn't take hold of the bottle, so the cradle goes on rocking it.
  if @tool == :build {
    @grip = none
    ask_for_castle()
    return
  }

  @is_paused = false
  (start, lens) = (here.point, Camera(@viewpoint.shot(@pose), here.canvas_size))
  @grip = Grip { pointer: event.id, tool: @tool, camera: lens, pose: @pose, start, now: start }
}

fn ask_for_castle() {
  if aimed_column() is some(middle) { @wanted_castles.push(middle) }
}

fn hover_of(event: PointerEvent) -> Hover {
  Hover {
    point: Vector { x: event.x, y: event.y },
    canvas_size: Vector { x: event.width, y: event.height },
  }
}

pub fn leave() { @hover = none }

pub fn drag(event: PointerEvent) {
  @hover = hover_of(event)
  @has_just_built = false
  if @tool == :build and @held_arrows.is_empty() { @trowel = none }
  if edit @grip is some(grip) and grip.pointer == event.id {
    grip.now = Vector { x: event.x, y: event.y }
  }
}

pub fn release(event: PointerEvent) {
  if @grip?.pointer == event.id { @grip = none }
}

// Returns false if the tool has no use for this arrow.
pub fn hold_arrow(arrow: Arrow, is_repeat: Bool) -> Bool {
  if @tool == :build { return aim_or_build(arrow, is_repeat) }
  if @tool == :tip and arrow is :up | :down { return false }
  if @tool == :shape and @trowel is none { @trowel = Trowel {} }
  @is_paused = false
  @held_arrows.add(arrow)
  true
}

// The keys take the outline on from wherever the pointer has it. While About is open they scroll
// it.
fn aim_or_build(arrow: Arrow, is_repeat: Bool) -> Bool {
  if arrow == :down or @shows_about { return false }
  if @trowel is none {
    @trowel = if aimed_column() is some(column) {
      Trowel { x: F64(column) + 0.5 }
    } else {
      Trowel {}
    }
  }

  if arrow == :up and not is_repeat { ask_for_castle() }
  if arrow != :up { @has_just_built = false }
  @held_arrows.add(arrow)
  true
}

pub fn release_arrow(arrow: Arrow) { @held_arrows.swap_remove(arrow) }

// A key or a button that's let go in another window is never reported.
task let_go {
  loop {
    await Window.wait_for(["blur"])
    @grip = none
    @held_arrows = Set<Arrow>()
  }
}
