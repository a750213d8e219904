// Ways to open the page, to press on its picture, and to read it back.
import test_tabs { BrowserTab, TestColor, css, open_blank_tab, wait }
import ../camera { Camera, in_room, whole_bottle }
import ../motion { Pose }
import ../scene { Scene }
import ../vector { Vector }

pub const picture = css("#bottle")

// A small, slow screen paints quickly.
pub fn open_small(wants_less_motion: Bool = false) -> BrowserTab {
  tab = open_blank_tab()
  tab.resize(900, 560)
  tab.set_frame_rate(30)
  tab.set_reduced_motion(wants_less_motion)
  tab.visit("/")
  wait(100ms)
  tab
}

// The cradle starts still for someone who asks for less motion.
pub fn open_calm() -> BrowserTab { open_small(wants_less_motion: true) }

// A cell is then about twelve pixels wide.
pub fn enlarge(tab: BrowserTab) {
  tab.resize(1600, 1000, pixel_ratio: 2.0)
  wait(100ms)
}

// Where a cell is drawn. The bottle is level unless a pose is given.
pub fn on_picture(tab: BrowserTab, x: F64, y: F64, pose: Pose = Pose {}) -> Vector {
  box = tab.bounding_box(picture)
  Camera(whole_bottle, Vector { x: box.width, y: box.height })
    .on_canvas(in_room(Vector { x, y }, pose))
}

pub fn point_at_cell(tab: BrowserTab, x: F64, y: F64) {
  point = on_picture(tab, x, y)
  tab.point_at(picture, point.x, point.y)
}

pub fn press_column(tab: BrowserTab, column: Int, held_for: Duration = 0s) {
  point_at_cell(tab, F64(column) + 0.5, 34.0)
  tab.pointer_down()
  wait(held_for)
  tab.pointer_up()
  wait(70ms)
}

// The pointer is then taken off the picture, with its outline.
pub fn build_castles(tab: BrowserTab, middles: [Int]) {
  tab.click("Build castle")
  for middle in middles { press_column(tab, middle) }
  tab.hover("Shake")
  wait(70ms)
}

pub fn hint_on(tab: BrowserTab) -> Text { tab.texts(css(".hint")).join("") }

pub fn color_of_cell(tab: BrowserTab, x: F64, y: F64, pose: Pose = Pose {}) -> TestColor {
  point = on_picture(tab, x, y, pose: pose)
  tab.color_at(picture, point.x, point.y)
}

pub fn in_hex(color: TestColor) -> Text { "#{color.r.hex(2)}{color.g.hex(2)}{color.b.hex(2)}" }

// The first tells water from sand and sky. The second also tells it from a droplet of oil that's
// drawn over water.
pub fn is_bluish(color: TestColor) -> Bool { color.b > color.r + 50 }
pub fn is_vivid_blue(color: TestColor) -> Bool { color.b > color.r + 100 }

pub type Stuff = water | sand | oil

pub fn stuff_at(tab: BrowserTab, x: F64, y: F64) -> Stuff {
  color = color_of_cell(tab, x, y)
  if is_bluish(color) {
    :water
  } else if color.r > color.b + 72 or color.b < 150 {
    :sand
  } else {
    :oil
  }
}

pub fn is_chosen(tab: BrowserTab, button: Str) -> Bool {
  tab.attribute(button, "aria-pressed") == "true"
}

// What the readout should say of a scene, from its droplets and its birds themselves.
pub fn figures_of(scene: Scene) -> List<Text> {
  droplets = [scene.water_droplets, scene.oil_droplets].map(droplets => {
    units = droplets.sum(droplet => droplet.units).with_commas()
    if droplets.is_empty() {
      "none in droplets"
    } else {
      "{units} in {droplets.size.with_noun("droplet", "droplets")}"
    }
  })

  droplets + scene.members.flat_map(member => {
    [
      "{member.name.title}",
      "{member.bird.activity.name}",
      member.morsels.with_noun("morsel", "morsels"),
    ]
  })
}

pub fn figures_on(tab: BrowserTab) -> List<Text> { tab.texts(css(".detail, .flock b, .activity")) }

pub fn droplets_on(tab: BrowserTab) -> List<Text> { tab.texts(css(".counts .detail")) }

pub fn morsels_on(tab: BrowserTab) -> List<Int> {
  tab.texts(css(".flock .detail"))
    .map(text => text.cut(' ').0.to_int() else panic("it says {text}"))
}

// The calm sea is 27 cells deep, and meets the sand at column 147.
pub fn shows_calm_strand(tab: BrowserTab) -> Bool {
  is_chosen(tab, "Still")
    and tab.name_of(picture) == "The bottle, lying level"
    and droplets_on(tab) == ["none in droplets", "none in droplets"]
    and [30.0, 70.0, 110.0, 140.0].all(x => {
      stuff_at(tab, x, 26.0) == :water and stuff_at(tab, x, 28.0) == :oil
    })
    and stuff_at(tab, 151.0, 30.0) == :oil
}
