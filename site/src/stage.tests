import test_tabs { BrowserTab, TestColor, css, wait }
import ./camera { Camera, in_room, whole_bottle }
import ./helpers/page { build_castles, color_of_cell, is_bluish, is_chosen, open_calm, picture }
import ./motion { Pose }
import ./vector { Vector }

with test_tabs

fn is_sandy(color: TestColor) -> Bool { color.a == 255 and color.r > color.b + 50 }

fn color_in(tab: BrowserTab, canvas: Str, across: F64, down: F64) -> TestColor {
  box = tab.bounding_box(canvas)
  tab.color_at(canvas, box.width * across, box.height * down)
}

fn shows_the_waters_edge(tab: BrowserTab, canvas: Str) -> Bool {
  is_bluish(color_in(tab, canvas, 0.1, 0.8)) and is_sandy(color_in(tab, canvas, 0.8, 0.8))
}

test "the close-up fills the picture with the water's edge, even in a pause, and can be left" {
  set_time_limit(120s)
  tab = open_calm()
  tab.click("Pause")
  expect not shows_the_waters_edge(tab, picture)
  tab.click("Close-up")
  wait(1s)
  expect is_chosen(tab, "Close-up") and shows_the_waters_edge(tab, picture)
  tab.click("Close-up")
  wait(1s)
  expect not shows_the_waters_edge(tab, picture)
}

test "a phone shows the whole bottle and a close-up, and nothing runs off the side" {
  set_time_limit(120s)
  tab = open_calm()
  expect not tab.is_visible(css("#close-up"))
  tab.resize(360, 740)
  wait(100ms)
  expect shows_the_waters_edge(tab, css("#close-up"))
  expect not tab.overflows_horizontally(css("html"))
  expect not tab.bounding_box(css("h1")).overlaps(tab.bounding_box(css(".toolbar")))
}

// The calm sea is 27 cells deep, and covers the sand up to column 147.
test "the birds' lines of sight end at the water's edge, and show only when they're asked for" {
  set_time_limit(120s)
  tab = open_calm()
  expect color_of_cell(tab, 147.5, 27.0).g > 120
  tab.click("What birds see")
  wait(100ms)
  expect color_of_cell(tab, 147.5, 27.0).g < 100
  expect tab.is_visible("A bird runs when the water it sees reaches its flag.")
}

// Whether the cork, the sea and the far end of the beach are each where the whole bottle has them.
fn shows_whole_bottle(tab: BrowserTab, canvas: Str) -> Bool {
  box = tab.bounding_box(canvas)
  camera = Camera(whole_bottle, Vector { x: box.width, y: box.height })
  colors = [(-8.0, 34.0), (60.0, 15.0), (200.0, 25.0), (100.0, 45.0)].map(((x, y)) => {
    point = camera.on_canvas(in_room(Vector { x, y }, Pose {}))
    tab.color_at(canvas, point.x, point.y)
  })

  colors[0].a == 255
    and not is_bluish(colors[0])
    and is_bluish(colors[1])
    and is_sandy(colors[2])
    and colors[3].a < 255
}

test "a phone fits three castles, and its lower picture has the whole bottle during a close-up" {
  set_time_limit(120s)
  tab = open_calm()
  tab.resize(390, 800)
  wait(100ms)
  build_castles(tab, [165, 174, 183, 140])
  expect tab.count(css(".castles li")) == 3 and not tab.overflows_horizontally(css("html"))
  for part in ["Build castle", css(".castles ul"), css(".record"), css(".hint")] {
    box = tab.bounding_box(part)
    expect box.x >= 0.0 and box.x + box.width <= 390.0 and not tab.overflows_horizontally(part)
  }

  lower = css("#close-up")
  expect shows_whole_bottle(tab, picture) and not shows_whole_bottle(tab, lower)
  tab.click("Close-up")
  wait(1500ms)
  expect shows_whole_bottle(tab, lower) and not shows_whole_bottle(tab, picture)
  expect tab.name_of(lower) == "The whole bottle"
  tab.click("Close-up")
  wait(1500ms)
  expect shows_whole_bottle(tab, picture) and not shows_whole_bottle(tab, lower)
}

test "About opens at its top on a phone, though it's longer than the screen" {
  set_time_limit(120s)
  tab = open_calm()
  tab.resize(390, 800)
  tab.click("About")
  wait(300ms)
  expect 0.0 < tab.bounding_box(css(".about h2")).y < 100.0
  tab.click("Back to the shore")
  expect not tab.is_visible("Back to the shore")
}

test "Calm is beside Shake on a desk and on a phone, every label fits, and About lists its key" {
  set_time_limit(120s)
  tab = open_calm()
  (width, height) = each((1280, 800), (360, 740))
  tab.resize(width, height)
  wait(100ms)
  (shake, calm) = (tab.bounding_box("Shake"), tab.bounding_box("Calm"))
  expect calm.y == shake.y and 0.0 < calm.x - (shake.x + shake.width) < 10.0
  expect not tab.overflows_horizontally(css("html"))
  labels = tab.texts(css(".controls button"))
  expect labels.size == 13
  for label in labels {
    box = tab.bounding_box(label)
    expect box.x >= 0.0
      and box.x + box.width <= F64(width)
      and not tab.overflows_horizontally(label)
    expect labels.all(other => other == label or not tab.bounding_box(other).overlaps(box))
  }

  tab.click("About")
  wait(300ms)
  expect tab.screen().contains("\nCalm\nQ\n")
}
