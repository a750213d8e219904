import test_tabs { BrowserTab, TestColor, css, wait }
import ./page { color_of_cell, is_chosen, open_calm, picture }

with test_tabs

fn is_blue(color: TestColor) -> Bool { color.b > color.r + 50 }
fn is_sandy(color: TestColor) -> Bool { color.a == 255 and color.r > color.b + 50 }

fn color_in(tab: BrowserTab, canvas: Str, across: F64, down: F64) -> TestColor {
  box = tab.bounding_box(canvas)
  tab.color_at(canvas, box.width * across, box.height * down)
}

fn shows_the_waters_edge(tab: BrowserTab, canvas: Str) -> Bool {
  is_blue(color_in(tab, canvas, 0.1, 0.8)) and is_sandy(color_in(tab, canvas, 0.8, 0.8))
}

test "the close-up fills the picture with the water's edge, even in a pause, and can be left" {
  set_time_limit(120s)
  tab = open_calm()
  tab.click("Pause")
  expect not shows_the_waters_edge(tab, picture)
  tab.click("Close-up")
  wait(1s)
  expect is_chosen(tab, "Close-up") and shows_the_waters_edge(tab, picture)
  tab.click("Close-up")
  wait(1s)
  expect not shows_the_waters_edge(tab, picture)
}

test "a phone shows the whole bottle and a close-up, and nothing runs off the side" {
  set_time_limit(120s)
  tab = open_calm()
  expect not tab.is_visible(css("#close-up"))
  tab.resize(360, 740)
  wait(100ms)
  expect shows_the_waters_edge(tab, css("#close-up"))
  expect not tab.overflows_horizontally(css("html"))
  expect not tab.bounding_box(css("h1")).overlaps(tab.bounding_box(css(".toolbar")))
}

// The calm sea is 27 cells deep, and covers the sand up to column 147.
test "the birds' lines of sight end at the water's edge, and show only when they're asked for" {
  set_time_limit(120s)
  tab = open_calm()
  expect color_of_cell(tab, 147.5, 27.0).g > 120
  tab.click("What birds see")
  wait(100ms)
  expect color_of_cell(tab, 147.5, 27.0).g < 100
  expect tab.is_visible("A bird runs when the water it sees reaches its flag.")
}
