// Everything in the bottle, moved on together. The page runs this module as Wasm.
import ./beach { Beach, Shape }
import ./bird
import ./boundary { Boundary }
import ./calm { Stillness }
import ./castle { Castle, FallenFlag }
import ./current { Current }
import ./flock { Flock }
import ./foam { Foam }
import ./glass
import ./grid { columns, row_at, rows }
import ./light
import ./liquid { Liquid }
import ./motion { Motion }
import ./pace { Chore, step_time, steps_in }
import ./plot { Plot, Refusal }
import ./puddles
import ./scene { Count, Handling, Scene }
import ./sea { Kind, Sea }
import ./settling { melting_steps, settling_steps }
import ./shore { Shore, has_water, tenths }
import ./spray
import ./vector { Vector }
import ./wash
import ./water_edge

// On a device that can't keep up, the surf slows down and the page stays responsive.
const most_steps_a_frame = 4

// The water is so little heavier than the oil that it falls this slowly, in cells a step squared.
const weight_of_water = 0.005

// A castle's flag is gone this many seconds after it falls.
const fallen_flag_time = 3.0

pub unique type World {
  pub readonly sea: Sea,
  pub readonly beach: Beach,
  pub readonly flock: Flock,
  boundary: Boundary,
  current: Current,
  foam: Foam = Foam(),
  motion: Motion = Motion(),
  fallen_flags: List<FallenFlag> = [],

  // The shape that the sand is sliding into, if one was chosen.
  next_beach: Beach? = none,
  stillness: Stillness = Stillness(),
  steps: Int = 0,
  unspent_time: F64 = 0.0,
}
  // The birds always go by the water and the sand that are in the bottle now.
  claim @flock.shore.describes(@sea, @beach)
  // No liquid is ever inside a castle, since a solid cell holds none, and nor is any droplet.
  claim @sea.has_walls_of(@beach)
  claim spray.are_clear_of_castles(@sea.water.droplets, @beach)
    and spray.are_clear_of_castles(@sea.oil.droplets, @beach)
  claim @beach.castles.size <= 3
  // While the sand is sliding, the bottle doesn't count as left alone, and the sea doesn't settle.
  claim @next_beach is none or (@stillness.steps_alone == 0 and @stillness.settling is none)
  claim @stillness.steps_settled() < melting_steps or @sea.has_no_droplets()
  // A bottle that's been left alone for two and a half minutes has no droplets.
  claim @stillness.steps_alone < steps_in(2.5m) or @sea.has_no_droplets()
  // No castle ever gains sand.
  claim every method except [build] {
    every castle in @beach.castles {
      any was in old @beach.castles { castle.is_remnant_of(was) }
    }
  }
  // Nothing that's done to the bottle changes how much of either liquid it has.
  claim every method { @sea.sealed() == old @sea.sealed() }

export fn new_world() -> World {
  beach = Beach(:strand)
  sea = Sea(beach)
  flock = Flock(Shore.survey(sea, beach))
  World(sea, beach, flock)
}

// A level bottle with these in it, and no current.
pub fn World.new(take sea: Sea, take beach: Beach, take flock: Flock) -> World {
  proved require flock.shore.describes(sea, beach) and sea.has_walls_of(beach)
  proved require sea.has_no_droplets() and beach.castles.size <= 3

  (boundary, current) = (Boundary(sea), Current(sea.is_open))
  World { sea, beach, flock, boundary, current }
}

fn World.disturb(edit self) { @stillness = Stillness() }

// One sharp push along the bottle, as if it had just been set down. The layers slide, and the whole
// surface rolls up toward the beach.
export fn World.nudge(edit self) {
  claim identical(@sea, old @sea)

  @disturb()
  @current.advance(@boundary.wetness, Vector { x: -0.26 }, unrest: 0.55)
}

export fn World.shake(edit self) {
  claim identical(@sea, old @sea)

  @disturb()
  @motion.shake()
}

// Settles the sea, and keeps it still until something is done to the bottle. A second press doesn't
// start it again.
export fn World.calm_down(edit self) {
  claim identical(@sea, old @sea) and identical(@beach, old @beach)
  claim identical(@flock, old @flock) and identical(@next_beach, old @next_beach)
  claim @stillness.wants_calm and identical(@stillness.settling, old @stillness.settling)
  claim @stillness.steps_alone == old @stillness.steps_alone

  @motion.stop()
  @stillness.ask_for_calm()
}

export fn World.choose_beach(edit self, shape: Shape) {
  claim identical(@sea, old @sea)

  @disturb()
  @next_beach = Beach(shape)
  if @beach.castles.is_empty() { return }
  @beach.level_all()
  @flock.advance(Shore.survey(@sea, @beach), step_time)
}

export fn World.plot_at(self, middle: Int) -> Plot { Plot(middle, @beach, @flock.shore) }

// Turns out a castle around this column, or says why not.
export fn World.build(edit self, middle: Int) -> Refusal? {
  claim if result is not none { identical(self, old self) }
  claim @beach.castles[..old @beach.castles.size] == old @beach.castles
  claim if result is none {
    every column in middle - 4..=middle + 4 {
      42 <= column < 206
        and not old @flock.shore.is_covered(column)
        and not old @beach.has_castle(column)
    }
  }

  if @plot_at(middle).refusal is some(refusal) { return refusal }
  @disturb()
  @beach.build(middle)
  fit_to_sand(edit @sea, edit @current, @beach)

  // The droplets and the birds take a step at once, which lifts any that were in its way.
  down = @motion.gravity().limited_to(1.0)
  for kind in Kind.all { spray.drift(edit @sea, kind, @current, @beach, down) }
  @flock.advance(Shore.survey(@sea, @beach), step_time)
  none
}

export fn World.advance(edit self, handling: Handling, seconds: F64) {
  @unspent_time = min(@unspent_time + seconds, F64(most_steps_a_frame) * step_time)
  steps = (@unspent_time / step_time).round().to_int_clamped(0, most_steps_a_frame)
  @unspent_time -= F64(steps) * step_time
  for _ in 0..steps { @step(handling) }
}

fn World.step(edit self, handling: Handling) {
  claim @flock.has_heeded(old @flock, step_time)

  // A castle loses sand only to moving water. Nor does one fall otherwise, unless the person is
  // moving the sand.
  claim wash.explains_wear(@beach, old @beach, old @sea, old @current)
  claim if handling.finger is none and old @next_beach is none {
    wash.explains_falls(@beach, old @beach, old @sea, old @current)
  }

  // Calming goes on just until the bottle is held, shaped or rocked, and never begins by itself.
  spec is_untouched = handling.held is none and handling.finger is none and handling.swell == :still
  spec is_calming = old @stillness.wants_calm and is_untouched
  claim @stillness.wants_calm == is_calming

  // It wears no castle, and counts no wave.
  claim if is_calming { @beach.has_spared(old @beach) }

  // Unless a chosen beach is still sliding, all the sand and every castle stay as they were.
  claim if is_calming and old @next_beach is none {
    @beach.has_shape_of(old @beach) and @sea.is_open == old @sea.is_open and @next_beach is none
  }

  // After a second and a quarter of that, no unit of either liquid moves again.
  claim if is_calming and old @next_beach is none {
    @stillness.steps_settled() == min(old @stillness.steps_settled() + 1, steps_in(1.25s))
      and (old @stillness.steps_settled() < steps_in(1.25s) or identical(@sea, old @sea))
  }

  // Nothing but a hand, the cradle or a sliding beach stops the time from counting as left alone.
  claim @stillness.steps_alone
    == if is_untouched and old @next_beach is none { old @stillness.steps_alone + 1 } else { 0 }

  // Unless it's being calmed, the sea is left to the physics for two minutes of that.
  claim if not is_calming and old @stillness.steps_alone < steps_in(2m) {
    @stillness.settling is none
  }

  // After two and a half minutes of that, no liquid or sand moves, and no castle counts a wave.
  claim if is_untouched and old @stillness.steps_alone >= steps_in(2.5m) {
    identical(@sea, old @sea) and @beach.has_shape_of(old @beach)
  }

  is_handled = handling.has_hand_on() or handling.swell != :still
  is_alone = not is_handled and @next_beach is none
  if is_handled { @disturb() }
  @motion.advance(handling.held, handling.swell, step_time)
  if is_alone and @stillness.should_settle() {
    @settle_sea()
  } else {
    @flow(handling.finger)
    if is_alone { @stillness.wait() }
  }

  if Chore.foaming.is_due(@steps) { @foam.whip_up(@boundary.wetness, @current) }
  @foam.drift(@boundary.wetness, @current)
  @steps += 1
}

// A step of the sand, the liquids and the birds, by the physics.
fn World.flow(edit self, finger: Vector?) {
  proved require @stillness.settling is none

  standing = copy @beach.castles
  if @stillness.wants_calm {
    shelter(edit @beach)
  } else {
    @beach.weather(standing.map(castle => wash.blows_on(castle, @beach, @sea, @current)))
  }

  drop_flags(edit @fallen_flags, standing, @beach)
  is_shaped = Chore.shaping.is_due(@steps) and shape_sand(edit @beach, edit @next_beach, finger)
  if is_shaped or not standing.is_empty() { fit_to_sand(edit @sea, edit @current, @beach) }

  // This comes just before the beading, so that it gets to a droplet that has melted in a hollow.
  is_beading = Chore.beading.is_due(@steps)
  if is_beading { puddles.drain(edit @sea, @flock.shore) }
  @boundary.measure(@sea)
  gravity = @motion.gravity()
  unrest = (gravity - Vector { y: -1.0 }).length()
  @current.advance(@boundary.wetness, gravity * weight_of_water, unrest: unrest * weight_of_water)
  @boundary.carry(edit @sea, @current)
  for i, kind in Kind.all {
    invariant i < 1 or spray.are_clear_of_castles(@sea.water.droplets, @beach)
    invariant i < 2 or spray.are_clear_of_castles(@sea.oil.droplets, @beach)

    if is_beading { spray.bead_up(edit @sea, @boundary.wetness, kind) }
    spray.drift(edit @sea, kind, @current, @beach, gravity.limited_to(1.0))
  }

  // The birds go last, so that they're drawn beside the very water that they saw.
  @flock.advance(Shore.survey(@sea, @beach), step_time)
}

// The same for a sea that's settling, or has settled. It has no current.
fn World.settle_sea(edit self) {
  proved require @next_beach is none and @stillness.should_settle()

  if @stillness.settling is none {
    @current = Current(@sea.is_open)
    @foam.fade_within(settling_steps)
  }

  @motion.stop()
  shelter(edit @beach)
  drop_flags(edit @fallen_flags, @beach.castles, @beach)
  @stillness.settle(edit @sea)
  @boundary.measure(@sea)
  @flock.advance(Shore.survey(@sea, @beach), step_time)
}

// A step with no blows, which counts toward the lull before a castle's next wave.
fn shelter(edit beach: Beach) {
  claim beach.has_shape_of(old beach)

  beach.weather(beach.castles.map(_ => []))
}

fn drop_flags(edit fallen: List<FallenFlag>, were_standing: [Castle], beach: Beach) {
  for edit flag in fallen { flag.age += step_time / fallen_flag_time }
  fallen.retain(flag => flag.age < 1.0)
  for castle in were_standing {
    if beach.castles.any(other => other.flag == castle.flag) { continue }
    fallen.push(FallenFlag { flag: castle.flag, foot: castle.flag_foot(beach.heights) })
  }
}

fn fit_to_sand(edit sea: Sea, edit current: Current, beach: Beach) {
  claim sea.sealed() == old sea.sealed() and sea.has_walls_of(beach)

  if not sea.follow(beach) { return }
  while sea.follow(beach) {}
  current.fit_to(sea.is_open)
}

// Returns false if there's nothing to move the sand.
fn shape_sand(edit beach: Beach, edit next_beach: Beach?, finger: Vector?) -> Bool {
  claim result or identical(beach, old beach)

  if finger is some(point) {
    next_beach = none
    beach.pull_toward(point)
    return true
  }

  goal = next_beach else return false
  if beach.drift_toward(goal) { next_beach = none }
  true
}

export fn World.scene(self) -> Scene {
  // The totals that the page is given are the ones that the bottle was sealed with.
  claim result.water.in_layer + result.water.in_droplets == @sea.water.sealed
  claim result.oil.in_layer + result.oil.in_droplets == @sea.oil.sealed

  // Every droplet that's counted is handed over to be drawn, as the right liquid.
  claim identical(result.water_droplets, @sea.water.droplets)
    and identical(result.oil_droplets, @sea.oil.droplets)
  claim result.water.tallies(result.water_droplets) and result.oil.tallies(result.oil_droplets)

  // The page gets the real birds, and none of them is feeding with water in any cell from the sand
  // that's drawn up to its head.
  claim identical(result.members, @flock.members) and result.shore == @flock.shore
  claim every member in result.members {
    member.bird.activity != :feeding or every column in 0..columns {
      (column - member.bird.column()).abs() > 3 or every row in 0..rows {
        not 0 <= row - row_at(result.sand[column]) <= bird.height
          or not has_water(@sea, column, row)
      }
    }
  }

  // Nor is any of them feeding on bare glass. There's at least 0.7 of a cell of sand under it.
  claim every member in result.members {
    member.bird.activity != :feeding or every column in 0..columns {
      (column - member.bird.column()).abs() > 3
        or tenths(result.sand[column]) >= tenths(glass.bottom_at(F64(column) + 0.5)) + 7
    }
  }

  // The page gets the real castles, and no bird is feeding within three columns of one.
  claim identical(result.castles, @beach.castles)
  claim every member in result.members {
    member.bird.activity != :feeding or every column in 0..columns {
      (column - member.bird.column()).abs() > 3
        or every castle in result.castles { not castle.stands_on(column) }
    }
  }

  // Nor within four columns of another bird that's feeding.
  claim every i, one in result.members {
    every j, other in result.members { i == j or one.bird.is_feeding_clear_of(other.bird) }
  }

  wetness = List.filled_by(@sea.is_open.size, cell => @sea.wetness(cell))
  Scene {
    seconds: F64(@steps) * step_time,
    pose: @motion.pose,
    sand: @beach.heights,
    ground: List.filled_by(columns, column => @beach.top_of(column)),
    castles: @beach.castles,
    fallen_flags: @fallen_flags,
    most_waves: @beach.most_waves,
    water_edges: water_edge.trace(wetness, @sea.is_open),
    water_colors: light.water_colors(wetness, @sea.is_open),
    water_droplets: @sea.water.droplets,
    oil_droplets: @sea.oil.droplets,
    flecks: @foam.flecks,
    water: count(@sea.water),
    oil: count(@sea.oil),
    shore: @flock.shore,
    members: @flock.members,
    patches: @flock.patches,
  }
}

fn count(liquid: Liquid) -> Count {
  Count {
    in_layer: liquid.units_in_cells(),
    in_droplets: liquid.units_in_droplets(),
    droplets: liquid.droplets.size,
  }
}
