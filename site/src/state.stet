// What the page knows, and everything that a person can do to it.
import ./beach { Shape }
import ./building
import ./camera { Camera }
import ./castle { Castle }
import ./cursor { Cursor }
import ./flock { Member }
import ./grip { Grip, Hover, Tool }
import ./motion { Pose, Swell }
import ./scene { Count, Handling, Scene }
import ./vector { Vector }
import ./viewpoint { Viewpoint }
import ./world { World }

// The world stays in Wasm, where a var can't hold it, so these wait for the next frame.
var wants_shake = false
var wants_calm = false
var wanted_shape: Shape? = none

pub var pose = Pose {}

// The figures are brought up to date only this often, since they couldn't be read at every frame.
const report_interval = 0.25

pub data Report {
  seconds: F64 = 0.0,
  water: Count = Count {},
  oil: Count = Count {},
  members: List<Member> = [],
  castles: List<Castle> = [],
  most_waves: Int = 0,
}

pub var report = Report {}

pub var swell: Swell = if Window.matches_media("(prefers-reduced-motion: reduce)") {
  :still
} else {
  :surf
}

pub var tool = Tool.tip
pub var is_paused = false
pub var is_close = false
pub var shows_sight = false
pub var shows_about = false
pub var viewpoint = Viewpoint {}

// This is none once the sand has been shaped by hand.
pub var shape: Shape? = :strand

pub var grip: Grip? = none
var hover: Hover? = none

pub table Arrow | key: Str     | x: F64 | y: F64 {
  left          | "ArrowLeft"  | -1.0   | 0.0
  right         | "ArrowRight" | 1.0    | 0.0
  up            | "ArrowUp"    | 0.0    | 1.0
  down          | "ArrowDown"  | 0.0    | -1.0
}

var held_arrows = Set<Arrow>()

// This shows once an arrow has been pressed with the shaping tool, until the pointer takes over.
pub var trowel: Cursor? = none

// One frame.
pub fn advance(edit bottle: World, seconds: F64) -> Scene {
  pass_on_presses(edit bottle)
  slide_tools(seconds)
  if not @is_paused { bottle.advance(handling(), seconds) }
  latest = bottle.scene()
  move_camera(latest, seconds)
  building.refresh(bottle, latest, pointed_column())
  refresh_report(latest)
  latest
}

fn pass_on_presses(edit bottle: World) {
  if replace(edit @wants_shake, false) { bottle.shake() }
  if @wanted_shape.take() is some(wanted) { bottle.choose_beach(wanted) }
  if building.build_wanted(edit bottle) { @is_paused = false }

  // This comes last, or a beach or a castle that was asked for just before would cut it short.
  if replace(edit @wants_calm, false) { bottle.calm_down() }
  if handling().finger is not none { @shape = none }
}

// An outline can be lined up in a pause.
fn slide_tools(seconds: F64) {
  building.slide(arrows_push(), seconds)
  if not @is_paused and edit @trowel is some(trowel) { trowel.slide(arrows_push(), seconds) }
}

fn move_camera(latest: Scene, seconds: F64) {
  @pose = latest.pose

  // The camera keeps still under a pointer, or the sand would be shaped in the wrong place.
  if @grip is none { @viewpoint.follow(latest, @is_close, seconds) }
}

fn refresh_report(latest: Scene) {
  is_due = @report.members.is_empty() or latest.seconds >= @report.seconds + report_interval
  has_castle_news = latest.castles.size != @report.castles.size
  if not (is_due or has_castle_news or @is_paused) { return }
  @report = Report {
    seconds: latest.seconds,
    water: latest.water,
    oil: latest.oil,
    members: latest.members,
    castles: latest.castles,
    most_waves: latest.most_waves,
  }
}

// The column that's under the pointer, if that has the building tool.
fn pointed_column() -> Int? {
  if @tool != :build { return none }
  (try @hover).column(@viewpoint.shot(@pose), @pose)
}

fn handling() -> Handling {
  if @grip is some(grip) {
    return Handling { held: grip.held_pose(), finger: grip.finger() }
  }

  if @trowel is some(trowel) {
    return Handling { swell: @swell, finger: trowel.finger(arrows_push()) }
  }

  if @tool != :tip or @held_arrows.is_empty() { return Handling { swell: @swell } }
  Handling { held: Pose { tilt: -arrows_push().x * motion.steepest_tilt } }
}

fn arrows_push() -> Vector {
  var push = Vector {}
  for arrow in @held_arrows { push += Vector { x: arrow.x, y: arrow.y } }
  push
}

pub fn toggle_pause() { @is_paused = not @is_paused }
pub fn toggle_close_up() { @is_close = not @is_close }
pub fn show_about(is_shown: Bool) { @shows_about = is_shown }
pub fn toggle_sight() { @shows_sight = not @shows_sight }

// Whatever is done to the bottle ends a pause, since otherwise nothing would seem to happen.
pub fn shake() {
  @is_paused = false
  @wants_shake = true
  @wants_calm = false
}

pub fn calm_down() {
  if handling().has_hand_on() { return }
  choose_swell(:still)
  @wants_calm = true
}

pub fn choose_swell(chosen: Swell) {
  @is_paused = false
  @swell = chosen
}

pub fn choose_beach(chosen: Shape) {
  @is_paused = false
  @shape = chosen
  @wanted_shape = chosen
  building.forget_presses()
}

// The arrows mean something else to each tool, so a change lets go of them.
pub fn choose_tool(chosen: Tool) {
  if chosen == @tool { return }
  @tool = chosen
  building.put_away()
  @trowel = none
  @held_arrows = Set<Arrow>()
}

// Someone who has no pointer over the picture still needs to see where ↑ would build.
pub fn choose_next_tool() {
  choose_tool(Tool.all[(Int(@tool) + 1) % Tool.all.size])
  if @tool == :build and @hover is none { building.aim_with_keys(none) }
}

// A second finger is ignored until the first lets go. The same pointer may press again, since a
// menu can swallow its release.
pub fn press(event: PointerEvent) {
  if event.button != 0 or (@grip is some(held) and held.pointer != event.id) { return }
  @trowel = none
  here = hover_of(event)
  @hover = here

  // Building doesn't take hold of the bottle, so the cradle goes on rocking it.
  if @tool == :build {
    @grip = none
    building.aim_with_pointer()
    building.ask_for_castle(pointed_column())
    return
  }

  @is_paused = false
  (start, lens) = (here.point, Camera(@viewpoint.shot(@pose), here.canvas_size))
  @grip = Grip { pointer: event.id, tool: @tool, camera: lens, pose: @pose, start, now: start }
}

fn hover_of(event: PointerEvent) -> Hover {
  Hover {
    point: Vector { x: event.x, y: event.y },
    canvas_size: Vector { x: event.width, y: event.height },
  }
}

pub fn leave() { @hover = none }

pub fn drag(event: PointerEvent) {
  @hover = hover_of(event)
  building.show_outline()
  if @held_arrows.is_empty() { building.aim_with_pointer() }
  if edit @grip is some(grip) and grip.pointer == event.id {
    grip.now = Vector { x: event.x, y: event.y }
  }
}

pub fn release(event: PointerEvent) {
  if @grip?.pointer == event.id { @grip = none }
}

// Returns false if the tool has no use for this arrow.
pub fn hold_arrow(arrow: Arrow, is_repeat: Bool) -> Bool {
  if @tool == :build { return aim_or_build(arrow, is_repeat) }
  if @tool == :tip and arrow is :up | :down { return false }
  if @tool == :shape and @trowel is none { @trowel = Cursor {} }
  @is_paused = false
  @held_arrows.add(arrow)
  true
}

// While About is open, the arrows scroll it.
fn aim_or_build(arrow: Arrow, is_repeat: Bool) -> Bool {
  if arrow == :down or @shows_about { return false }
  building.aim_with_keys(pointed_column())
  if arrow == :up and not is_repeat { building.ask_for_castle(pointed_column()) }
  if arrow != :up { building.show_outline() }
  @held_arrows.add(arrow)
  true
}

pub fn release_arrow(arrow: Arrow) { @held_arrows.swap_remove(arrow) }

// A key or a button that's let go in another window is never reported.
task let_go {
  loop {
    await Window.wait_for(["blur"])
    @grip = none
    @held_arrows = Set<Arrow>()
  }
}
