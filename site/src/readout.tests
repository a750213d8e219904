import test_tabs { BrowserTab, css, wait }
import ./beach { Beach }
import ./helpers/page {
  build_castles, color_of_cell, droplets_on, figures_of, figures_on, hint_on, is_bluish, open_calm,
  open_small, press_column,
}
import ./scene { Handling, Scene }
import ./sea { Sea }
import ./world

with test_tabs

fn totals(tab: BrowserTab) -> List<Text> { tab.texts(css(".total")) }

test "the counts are those of a new bottle, and a shake and a new beach don't change them" {
  set_time_limit(120s)
  sea = Sea(Beach(:strand))
  sealed = [sea.water, sea.oil].map(liquid => "{liquid.cells.sum().with_commas()} units")
  tab = open_calm()
  expect totals(tab) == sealed
  expect droplets_on(tab) == ["none in droplets", "none in droplets"]

  tab.click("Shake")
  tab.click("Island")
  for _ in 0..6 {
    wait(500ms)
    expect totals(tab) == sealed
  }

  expect droplets_on(tab).all(detail => not detail.starts_with("none"))
}

// Nothing in the world is random, so the page's steps can be played again here.
test "a paused page shows the droplets and the birds of the moment when it stopped" {
  set_time_limit(120s)
  tab = open_small()
  wait(4534ms)
  tab.click("Pause")
  wait(100ms)
  shown = figures_on(tab)

  var bottle = world.new_world(), moments = List<Scene>()
  bottle.nudge()
  for step in 0..560 {
    bottle.advance(Handling { swell: :surf }, 1.0 / 120.0)
    if step >= 530 { moments.push(bottle.scene()) }
  }

  scene = moments.first_where(moment => figures_of(moment) == shown)
    else panic("no moment has {shown.join(", ")}")
  expect shown[0] != "none in droplets" and shown[4] != "0 morsels"

  // The oil lets the sky through, and a bird doesn't.
  for member in scene.members {
    (x, y) = (member.bird.position.x, member.bird.position.y)
    expect color_of_cell(tab, x - 0.5, y + 2.8, pose: scene.pose).a == 255
    expect color_of_cell(tab, x, y + 12.0, pose: scene.pose).a < 255
  }

  largest = scene.water_droplets.max_by(droplet => droplet.units) else panic("there's no droplet")
  expect is_bluish(color_of_cell(tab, largest.position.x, largest.position.y, pose: scene.pose))
}

fn captions(tab: BrowserTab) -> List<Text> { tab.texts(css(".castles b, .wear, .record")) }

test "each castle has a caption until it's levelled, and the totals stay the same" {
  set_time_limit(120s)
  tab = open_calm()
  picture_size = tab.bounding_box(css("#bottle"))
  expect captions(tab) == ["Most waves met by a castle: 0"]
  build_castles(tab, [172, 183])
  whole = "100% left, 0 waves"
  expect captions(tab)
    == ["Red castle", whole, "Green castle", whole, "Most waves met by a castle: 0"]
  expect totals(tab) == ["26,183,508 units", "71,856,492 units"]
  expect tab.bounding_box(css("#bottle")) == picture_size

  tab.click("Shape sand")
  press_column(tab, 172, held_for: 200ms)
  expect captions(tab) == ["Green castle", whole, "Most waves met by a castle: 0"]
  tab.click("Bank")
  wait(100ms)
  expect captions(tab) == ["Most waves met by a castle: 0"]
  expect totals(tab) == ["26,183,508 units", "71,856,492 units"]
}

test "a new castle takes the flag that's free, and its caption comes last" {
  set_time_limit(120s)
  tab = open_calm()
  build_castles(tab, [165, 174, 183])
  names = css(".castles b")
  expect tab.texts(names) == ["Red castle", "Green castle", "Purple castle"]
  tab.click("Shape sand")
  press_column(tab, 174, held_for: 100ms)
  expect tab.texts(names) == ["Red castle", "Purple castle"]
  build_castles(tab, [174])
  expect tab.texts(names) == ["Red castle", "Purple castle", "Green castle"]
  expect tab.texts(css(".wear")) == List.filled(3, "100% left, 0 waves")
}

test "a caption follows its castle through a storm, and the record keeps its waves when it falls" {
  set_time_limit(240s)
  tab = open_calm()

  // This one falls over half a second after its last wave arrives, so a look is sure to see that.
  build_castles(tab, [171])
  tab.click("Storm")
  var percents: List<Int> = [100], waves = 0
  while tab.texts(css(".wear")).first() is some(caption) {
    [percent, _, count, _] =
      caption.replace("%", "").split(' ').list() else panic("it says {caption}")
    percents.push(percent.to_int() else panic("it says {caption}"))
    waves = count.to_int() else panic("it says {caption}")
    expect captions(tab).last() == "Most waves met by a castle: {waves}" and percents.size < 240
    wait(250ms)
  }

  expect percents == percents.sorted().reversed() and 25 < percents[percents.size - 1] < 50
  expect waves >= 2 and captions(tab) == ["Most waves met by a castle: {waves}"]
}

test "with a castle in the surf, the captions show birds scouting, chasing and catching morsels" {
  set_time_limit(240s)
  tab = open_calm()
  build_castles(tab, [180])
  tab.click("Surf")
  var shown = Set<Text>()
  for _ in 0..80 {
    wait(250ms)
    for activity in tab.texts(css(".activity")) { shown.add(activity) }
  }

  expect shown.has("scouting") and shown.has("chasing")
  expect tab.texts(css(".flock .detail")).count(detail => detail != "0 morsels") >= 3
}

test "three minutes after Still, the page shows no droplets, and a castle's figures stay as they are" {
  set_time_limit(600s)
  tab = open_calm()
  tab.resize(500, 400)
  build_castles(tab, [160])
  tab.click("Surf")
  wait(15s)
  tab.click("Still")
  wait(10s)
  expect droplets_on(tab)[0] != "none in droplets"
  wait(170s)
  shown = captions(tab)
  for _ in 0..5 {
    expect droplets_on(tab) == ["none in droplets", "none in droplets"]
    expect totals(tab) == ["26,183,508 units", "71,856,492 units"]
    expect captions(tab) == shown and shown[0] == "Red castle"
    wait(3s)
  }
}

// The sea would start to settle 20 seconds after this.
fn open_nearly_at_rest() -> BrowserTab {
  tab = open_calm()
  tab.resize(500, 400)
  build_castles(tab, [160])
  tab.click("Surf")
  wait(15s)
  tab.click("Still")
  wait(100s)
  expect droplets_on(tab)[0] != "none in droplets"
  tab
}

test "neither a refused castle nor choosing Still again puts off the rest" {
  set_time_limit(600s)
  tab = open_nearly_at_rest()
  press_column(tab, 100)
  expect hint_on(tab) == "Not there: water covers some of that sand."
  tab.click("Still")
  wait(35s)
  expect droplets_on(tab) == ["none in droplets", "none in droplets"]
}

test "building a castle starts the wait for rest again" {
  set_time_limit(600s)
  tab = open_nearly_at_rest()
  press_column(tab, 183)
  wait(50s)
  expect droplets_on(tab)[0] != "none in droplets"
  wait(100s)
  expect droplets_on(tab) == ["none in droplets", "none in droplets"]
}
