// The building tool: where it's aimed, the outline that shows that, and why a castle was refused.
// `pointed` is always the column under the pointer, if that's over the picture with this tool.
import ./castle { Flag }
import ./cursor { Cursor }
import ./grid { column_at }
import ./plot { Plot, Refusal }
import ./scene { Scene }
import ./vector { Vector }
import ./world { World }

// Where a castle would be built, and why the last one wasn't.
pub var outline: Plot? = none
pub var refusal: Refusal? = none

// The keys aim once one has been pressed, until the pointer takes over.
var key_aim: Cursor? = none

// The middles of the castles that are waiting for the next frame.
var wanted: List<Int> = []

// The outline would hide a castle that's just been built, so it goes until it's next moved.
var has_just_built = false

fn aimed_column(pointed: Int?) -> Int? {
  if @key_aim is some(aim) { column_at(aim.x) } else { pointed }
}

// The keys take the outline on from wherever the pointer has it.
pub fn aim_with_keys(pointed: Int?) {
  if @key_aim is not none { return }
  @key_aim = if pointed is some(column) { Cursor { x: F64(column) + 0.5 } } else { Cursor {} }
}

pub fn aim_with_pointer() { @key_aim = none }
pub fn show_outline() { @has_just_built = false }

pub fn slide(push: Vector, seconds: F64) {
  if edit @key_aim is some(aim) { aim.slide(push, seconds) }
}

pub fn ask_for_castle(pointed: Int?) {
  if aimed_column(pointed) is some(middle) { @wanted.push(middle) }
}

// Returns whether any castle was built.
pub fn build_wanted(edit bottle: World) -> Bool {
  var has_built = false
  for middle in replace(edit @wanted, []) {
    @refusal = bottle.build(middle)
    @has_just_built = @refusal is none
    has_built = has_built or @has_just_built
  }

  has_built
}

// Brings the outline and the hint up to date with the bottle.
pub fn refresh(bottle: World, latest: Scene, pointed: Int?) {
  @outline = none
  if not @has_just_built and aimed_column(pointed) is some(middle) {
    @outline = bottle.plot_at(middle)
  }

  if @refusal == :too_many and latest.castles.size < Flag.all.size { @refusal = none }
}

// Presses on the old beach mean nothing on a new one.
pub fn forget_presses() {
  @wanted = []
  @refusal = none
}

pub fn put_away() {
  @key_aim = none
  @refusal = none
  @has_just_built = false
}
