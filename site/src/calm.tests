import ./helpers { is_chasing_out }
import ./motion { Swell }
import ./scene { Controls, Scene }
import ./world {
  World, droplets_in, expect_same_amounts, follow_birds, new_world, play, wait, waterline,
}

// The page opens with a nudge, unless the device asks for less motion.
fn after_opening(swell: Swell, seconds: Int) -> World {
  var world = new_world()
  world.nudge()
  wait(edit world, Controls { swell }, seconds)
  world
}

fn calm_for_two_seconds(edit world: World) {
  world.calm_down()
  play(edit world, Controls {}, 2, scene => expect_same_amounts(scene))
}

// Glitter is smaller than any foam.
fn expect_level_and_clear(scene: Scene) {
  expect scene.pose.tilt.abs() < 0.0001 and scene.pose.offset.length() < 0.001
  expect droplets_in(scene) == 0 and scene.flecks.all(fleck => fleck.size < 0.12)
}

fn expect_calm_strand(edit world: World, seconds: Int) {
  opening = new_world().scene()
  for _ in 0..=seconds {
    scene = world.scene()
    expect_level_and_clear(scene)
    expect waterline(scene) == 147 and scene.sand == opening.sand
    expect scene.water_edges == opening.water_edges and scene.water_colors == opening.water_colors
    wait(edit world, Controls {}, 1)
  }
}

test "two seconds after Calm, the surf is the very sea that a still page opens with, and stays so" {
  set_time_limit(240s)
  var world = after_opening(:surf, 30)
  expect droplets_in(world.scene()) > 0
  calm_for_two_seconds(edit world)
  expect_calm_strand(edit world, 60)
}

test "Calm ends a shake in a storm" {
  set_time_limit(240s)
  var world = after_opening(:storm, 30)
  world.shake()
  wait(edit world, Controls { swell: :storm }, 1)
  expect world.scene().flecks.count(fleck => fleck.size > 0.12) > 100
  calm_for_two_seconds(edit world)
  expect_calm_strand(edit world, 5)
}

test "once the surf is calmed, a castle can be built by the water, or the surf started again" {
  set_time_limit(240s)
  var world = after_opening(:surf, 30)
  calm_for_two_seconds(edit world)
  if each(false, true) {
    expect world.build(155) is none
    return
  }

  var is_covered = false, has_chased = false
  for second in 0..14 {
    play(edit world, Controls { swell: :surf }, 1, scene => {
      if second < 7 and scene.shore.is_covered(160) { is_covered = true }
      if scene.members.any(member => is_chasing_out(member.bird, :left)) { has_chased = true }
    })
  }

  expect is_covered and has_chased
}

test "calming a calm strand three times moves no edge, and startles no bird" {
  set_time_limit(240s)
  var world = new_world()
  wait(edit world, Controls {}, each(0, 3, 20))
  for second in 0..13 {
    if second < 3 { world.calm_down() }
    play(edit world, Controls {}, 1, scene => {
      expect_level_and_clear(scene)
      expect waterline(scene) == 147
      expect scene.members.all(member => member.bird.activity is not :running | :flying)
    })
  }
}

test "pressing Calm again doesn't put off the calm" {
  set_time_limit(240s)
  var world = after_opening(:surf, 5)
  for _ in 0..2 {
    world.calm_down()
    wait(edit world, Controls {}, 1)
  }

  expect_calm_strand(edit world, 0)
}
