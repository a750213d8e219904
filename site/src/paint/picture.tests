// Nothing in the world is random. So these tests pause the page, play its steps again to get the
// scene that it's showing, and compare that with the pixels.
import test_tabs { BrowserTab, TestColor, wait }
import ../flock { Name }
import ../glass
import ../helpers/page {
  color_of_cell, enlarge, figures_of, figures_on, in_hex, is_vivid_blue, open_calm, open_small,
  point_at_cell,
}
import ../helpers/scenes { is_under_water }
import ../liquid { Droplet }
import ../motion { Swell }
import ../scene { Handling }
import ../shore { Side }
import ../world { World }

with test_tabs

const frame = 1.0 / 30.0

// Plays about this many frames, and returns the one that has the page's figures.
fn catch_up(tab: BrowserTab, edit bottle: World, swell: Swell, frames: Int) -> Scene? {
  var moments = List<Scene>()
  for played in 0..frames + 4 {
    bottle.advance(Handling { swell }, frame)
    if played >= frames - 4 { moments.push(bottle.scene()) }
  }

  shown = figures_on(tab)
  moments.retain(moment => figures_of(moment) == shown)
  if moments.size > 1 {
    panic("several frames have these figures, so pause at another time")
  }

  moments.pop()
}

// Presses a button on a calm page, and pauses after a time. `act` does what that button does.
fn open_after(button: Str, time: Duration, act: fn(edit World)) -> (BrowserTab, Scene) {
  tab = open_calm()
  tab.click(button)
  wait(time)
  tab.click("Pause")
  enlarge(tab)
  for calm_frames in [2, 1, 3] {
    var bottle = world.new_world()
    for _ in 0..calm_frames { bottle.advance(Handling {}, frame) }
    act(edit bottle)
    if catch_up(tab, edit bottle, :still, time.ms() * 30 / 1000) is some(scene) {
      return (tab, scene)
    }
  }

  panic("no moment has the page's figures")
}

fn color_of(tab: BrowserTab, scene: Scene, point: Vector) -> TestColor {
  color_of_cell(tab, point.x, point.y, pose: scene.pose)
}

// Oil that's drawn over water is pale, and less blue than foam is.
fn is_oily(color: TestColor) -> Bool { color.r > 170 and color.g > color.r and color.b < 225 }

fn droplets_near(scene: Scene, point: Vector) -> Int {
  (scene.water_droplets + scene.oil_droplets).count(
    droplet => (droplet.position - point).length() < droplet.radius() + 0.15
  )
}

// Whether a point is well clear of the glass, the sand, the birds, the foam and the water's edge.
fn is_in_the_open(scene: Scene, point: Vector) -> Bool {
  glass.bottom_at(point.x) + 5.0 < point.y < glass.top_at(point.x) - 7.0
    and 4.0 < point.x < 145.0
    and point.y > scene.sand[grid.column_at(point.x)] + 1.0
    and scene.flecks.all(fleck => (fleck.position - point).length() > fleck.radius() + 0.15)
    and scene.water_edges.all(edge => edge.all(corner => (corner - point).length() > 0.9))
}

// A point on each droplet that's away from its glint, and another near the rim of a large one.
fn points_on(scene: Scene, droplets: [Droplet]) -> List<Vector> {
  var points = List<Vector>()
  for droplet in droplets {
    to_rim = Vector { x: 0.6, y: -0.8 } * droplet.radius()
    points.push(droplet.position + to_rim * 0.25)
    if droplet.radius() > 0.4 { points.push(droplet.position + to_rim * 0.7) }
  }

  points.filter(point => is_in_the_open(scene, point) and droplets_near(scene, point) == 1)
}

// Checks every droplet that's in the open, of any size. Returns how many points it looked at on
// each liquid, and how many of them are on droplets with a radius of 0.2 or less.
fn expect_droplets_drawn(tab: BrowserTab, scene: Scene) -> (Int, Int, Int) {
  // At this size, even the smallest has whole pixels of its own color.
  tab.resize(3200, 2000, pixel_ratio: 2.0)
  wait(100ms)

  // A droplet stands out only against the other liquid.
  on_water =
    points_on(scene, scene.water_droplets).filter(point => not is_under_water(scene, point))
  on_oil = points_on(scene, scene.oil_droplets).filter(point => is_under_water(scene, point))
  for point in on_water { expect is_vivid_blue(color_of(tab, scene, point)) }
  for point in on_oil { expect is_oily(color_of(tab, scene, point)) }
  tiny = (scene.water_droplets + scene.oil_droplets).filter(droplet => droplet.radius() <= 0.2)
  on_tiny = points_on(scene, tiny).count(point => on_water.has(point) or on_oil.has(point))
  (on_water.size, on_oil.size, on_tiny)
}

test "a shaken sea is drawn with both kinds of droplet, and is blue just where there's water" {
  set_time_limit(240s)
  (tab, scene) = open_after("Shake", 4s, (edit bottle) => bottle.shake())
  var wet = 0, dry = 0
  for x in 6..145 by 4 {
    for y in 8..46 by 3 {
      point = Vector { x: F64(x), y: F64(y) }
      if not is_in_the_open(scene, point) or droplets_near(scene, point) > 0 { continue }
      is_wet = is_under_water(scene, point)
      expect is_vivid_blue(color_of(tab, scene, point)) == is_wet
      if is_wet { wet += 1 } else { dry += 1 }
    }
  }

  expect wet > 50 and dry > 50
  (on_water, on_oil, on_tiny) = expect_droplets_drawn(tab, scene)
  expect on_water > 40 and on_oil > 20 and on_tiny > 5
}

// A wave is on its way up. At the first time one bird has looked up at it, at the second all
// are running, and at the third some have stopped to watch.
const one_watching = 3334ms
const all_running = 3900ms
const some_watching = 4534ms

fn open_in_surf(time: Duration) -> (BrowserTab, Scene) {
  tab = open_small()
  wait(time)
  tab.click("Pause")
  enlarge(tab)
  var bottle = world.new_world()
  bottle.nudge()
  scene = catch_up(tab, edit bottle, :surf, time.ms() * 30 / 1000 + 2)
    else panic("no moment has the page's figures")
  (tab, scene)
}

test "the opening surf is drawn with its droplets, down to the smallest" {
  set_time_limit(240s)
  (tab, scene) = open_in_surf(one_watching)
  (_, _, on_tiny) = expect_droplets_drawn(tab, scene)
  expect on_tiny > 0
}

test "each bird is drawn with its head the way that it faces" {
  set_time_limit(240s)
  (time, facing) = each((one_watching, Side.left), (some_watching, Side.right))
  (tab, scene) = open_in_surf(time)
  upright = scene.members.map(member => member.bird).filter(bird => bird.activity != :feeding)
  expect upright.any(bird => bird.facing == facing)
  for bird in upright {
    feet = Vector { x: bird.position.x, y: scene.sand[bird.column()] }

    // It leans with the beach. The oil lets the sky through, and a bird doesn't.
    ahead = Vector { x: 1.4 * F64(bird.facing.step), y: 4.45 }
    behind = Vector { x: -ahead.x, y: ahead.y + 0.2 }
    expect color_of(tab, scene, feet + ahead.turned(0.23)).a == 255
    expect color_of(tab, scene, feet + behind.turned(0.23)).a < 255
  }
}

test "each bird's flag is at its alarm distance, and the front is red once it's alarmed" {
  set_time_limit(240s)
  time = each(all_running, one_watching)
  (tab, scene) = open_in_surf(time)
  tab.click("What birds see")
  wait(100ms)
  for member in scene.members {
    expect member.bird.front(:left) is not none
    column = member.bird.column() - member.bird.alarm_distance(:left)
    pennant = Vector {
      x: F64(column) + 1.2,
      y: scene.sand[column] + 5.1 + F64(member.name.margin) / 4.0,
    }

    expect in_hex(color_of(tab, scene, pennant)) == member.name.plumage
  }

  // The last bird's mark is painted over the others'.
  last = scene.members.last()?.bird else panic("there are no birds")
  front = last.front(:left) else panic("it can't see the wave")
  color = color_of(tab, scene, Vector {
    x: F64(front.column) + 0.5,
    y: F64(scene.shore.spots[front.column].crest) / 10.0,
  })

  expect last.is_alarmed_from(:left) == (time == all_running)
  expect color.g < 100 and (color.r > 200) == last.is_alarmed_from(:left)
}

test "birds whose beach sinks into the sea are drawn flying above it" {
  set_time_limit(240s)
  (tab, scene) = open_after("Island", 6934ms, (edit bottle) => bottle.choose_beach(:island))
  for member in scene.members {
    bird = member.bird
    expect bird.activity == :flying and bird.position.y > scene.sand[bird.column()] + 4.0
    body = color_of(tab, scene, bird.position + Vector { y: 2.6 })
    expect body.a == 255 and not is_vivid_blue(body)
  }
}

// Columns 147 to 162 are left dry, a little above a sea that's 29 cells deep.
test "each bird on a small island has a line of sight and a flag on both sides" {
  set_time_limit(600s)
  tab = open_calm()
  tab.click("Island")
  wait(4s)
  tab.click("Shape sand")
  point_at_cell(tab, 132.0, 28.0)
  tab.pointer_down()
  wait(12s)
  tab.pointer_up()
  wait(60s)
  tab.click("What birds see")
  tab.click("Pause")
  enlarge(tab)
  expect not figures_on(tab).has("flying")
  for front in [146.5, 163.5] {
    mark = color_of_cell(tab, front, 29.0)
    expect mark.r < 100 and mark.g < 100 and mark.b < 120
  }

  // A bird's two flags are four columns to each side of it.
  for name in Name.all {
    height = 34.35 + F64(name.margin) / 4.0
    has_flag = List.filled_by(16, column => {
      in_hex(color_of_cell(tab, 148.0 + F64(column), height)) == name.plumage
    })

    expect any column in 0..8 { has_flag[column] and has_flag[column + 8] }
  }
}
