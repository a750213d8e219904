// The waves and their spray, in the whole bottle.
import ../bird { Activity }
import ../grid { cell_at, center_of }
import ../helpers/scenes {
  droplets_in, expect_diners_are_dry, expect_survey_matches_edges, is_inside_edges, is_under_water,
  waterline,
}
import ../helpers/seas { face_slope }
import ../helpers/worlds { after_opening, frame, play, wait }
import ../scene { Handling }
import ../vector { Vector }
import ../world { World, new_world }

test "the cradle sends surf up the beach, and the birds chase it, feed and run" {
  set_time_limit(240s)
  var world = new_world()
  var seen = Set<Activity>(), highest = 0, lowest = 999, most_droplets = 0
  play(edit world, Handling { swell: :surf }, 21, scene => {
    expect_diners_are_dry(scene)
    expect_survey_matches_edges(scene)
    expect is_under_water(scene, Vector { x: 60.2, y: 4.0 })
    for member in scene.members { seen.add(member.bird.activity) }
    (lowest, highest) = (min(lowest, waterline(scene)), max(highest, waterline(scene)))
    most_droplets = max(most_droplets, droplets_in(scene))
  })

  expect lowest < 135 and highest > 170 and most_droplets > 10
  expect seen.has(:chasing) and seen.has(:feeding) and seen.has(:running)
  expect world.scene().members.all(member => member.morsels > 0)
}

fn steepest_face(world: World, first: Int, last: Int) -> F64 {
  var steepest = 0.0
  for column in first..=last { steepest = max(steepest, face_slope(world.sea, column)) }
  steepest
}

// The strand's sand begins to rise at about column 85, and a calm sea meets it at 147.
test "the cradle's wave is gentle in deep water, and steepens on the slope" {
  set_time_limit(240s)
  var world = new_world(), in_the_deep = 0.0, on_slope = 0.0
  for _ in 0..11 * 60 {
    world.advance(Handling { swell: :surf }, frame)
    in_the_deep = max(in_the_deep, steepest_face(world, 50, 80))
    on_slope = max(on_slope, steepest_face(world, 110, 140))
  }

  // That's under 22° in one place, and over 55° in the other.
  expect 0.1 < in_the_deep < 0.4 and on_slope > 1.5
}

// Whether some column has water, then oil over it, and then water again, out where it's deep.
fn has_overhang(world: World) -> Bool {
  any column in 45..110 {
    any row in 15..60 {
      world.sea.wetness(cell_at(column, row)) < 0.5
        and world.sea.wetness(cell_at(column, row + 1)) > 0.5
    }
  }
}

test "layers that slide past each other curl over, and layers at rest don't" {
  var world = new_world()
  is_nudged = each(false, true)
  if is_nudged { world.nudge() }
  play(edit world, Handling {}, 1, _ => {})
  expect has_overhang(world) == is_nudged
}

test "a bottle that nobody touches throws no spray" {
  set_time_limit(240s)
  var world = new_world()
  play(edit world, Handling {}, 6, scene => { expect droplets_in(scene) == 0 })
}

test "a shake breaks the sea into droplets, and they find their way back" {
  set_time_limit(240s)
  var world = new_world(), most_droplets = 0
  world.shake()
  play(edit world, Handling {}, 6, scene => most_droplets = max(most_droplets, droplets_in(scene)))
  expect most_droplets > 100 and world.scene().flecks.count(fleck => fleck.size > 0.12) > 100
  play(edit world, Handling {}, 30, _ => {})
  expect droplets_in(world.scene()) < 5
  expect world.scene().flecks.count(fleck => fleck.size > 0.12) < 5
}

test "the edges of a shaken sea go around just the cells that are mostly water" {
  set_time_limit(240s)
  var world = new_world()
  world.shake()
  play(edit world, Handling {}, 3, _ => {})
  scene = world.scene()
  expect scene.water_edges.size > 10
  for cell, is_open in world.sea.is_open {
    expect not is_open or is_inside_edges(scene, center_of(cell)) == world.sea.is_mostly_water(cell)
  }
}

test "with Still and no Calm, the waves die away slowly" {
  set_time_limit(240s)
  var world = after_opening(:surf, 10), edges = Set<Int>()
  wait(edit world, Handling {}, 5)
  play(edit world, Handling {}, 5, scene => _ = edges.add(waterline(scene)))
  expect edges.size > 5
}
