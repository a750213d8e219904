// A bottle that's left still, and comes to rest by itself.
import ../helpers/scenes {
  droplets_in, expect_flat, expect_same_amounts, expect_same_sand, is_under_water, surface_of,
  waterline,
}
import ../helpers/worlds {
  after_opening, calm_for_two_seconds, expect_calm_strand, frame, play, wait, with_castles,
}
import ../motion { Swell }
import ../scene { Handling }
import ../vector { Vector }
import ../world { World, new_world }

// It's watched from three minutes until five.
fn expect_to_come_to_rest(edit world: World) {
  wait(edit world, Handling {}, 180)
  rested = world.scene()
  for _ in 0..120 {
    scene = world.scene()
    expect droplets_in(scene) == 0
    expect_same_amounts(scene)
    expect_same_sand(scene, rested)
    wait(edit world, Handling {}, 1)
  }
}

test "three minutes after Still, a castle or its mound has no droplets by it, and isn't wearing" {
  set_time_limit(600s)
  (middle, swell, seconds, standing) =
    each((160, Swell.surf, 15, 1), (165, Swell.storm, 6, 0), (170, Swell.surf, 35, 1))
  var world = with_castles([middle])
  wait(edit world, Handling { swell }, seconds)
  expect_to_come_to_rest(edit world)
  expect world.scene().castles.size == standing
}

// Presses at this place and height 25 fourteen times, for a tenth of a second each.
fn with_hollow(x: F64) -> World {
  var world = new_world()
  for _ in 0..14 {
    for _ in 0..6 {
      world.advance(Handling { finger: Vector { x, y: 25.0 } }, frame)
    }

    wait(edit world, Handling {}, 3)
  }

  world
}

test "three minutes after a hollow is dug behind a low dune, the sea is shedding no droplets" {
  set_time_limit(600s)
  var world = with_hollow(172.0)
  expect_to_come_to_rest(edit world)

  // That dune is under three cells above the sea, and the hollow has filled where it can be seen.
  expect is_under_water(world.scene(), Vector { x: 169.5, y: world.scene().sand[169] + 1.0 })
  expect_flat(world.scene())
}

test "on the strand, a dune three cells above the sea keeps a hollow dry, with Calm or without" {
  set_time_limit(600s)
  var world = with_hollow(176.0)
  if each(false, true) { world.calm_down() }
  wait(edit world, Handling {}, 145)
  scene = world.scene()
  level = surface_of(scene).first_where(point => point.x < 100.0)?.y else panic("there's a sea")
  expect 3.0 <= (scene.sand[145..170].max() else 0.0) - level < 3.2
    and scene.sand[174] < level - 2.0
  expect waterline(scene) < 150 and droplets_in(scene) == 0
}

test "a storm has died away before the bottle rests, and Calm or a touch still works on it then" {
  set_time_limit(600s)
  var world = after_opening(:storm, 20), edges = Set<Int>()
  wait(edit world, Handling {}, 115)
  play(edit world, Handling {}, 6, scene => _ = edges.add(waterline(scene)))
  expect edges.all(edge => (edge - 147).abs() <= 2)
  calm_for_two_seconds(edit world)
  expect_calm_strand(edit world, 0)
  wait(edit world, Handling { swell: :surf }, 3)
  wait(edit world, Handling {}, 1)
  expect waterline(world.scene()) > 155
}
