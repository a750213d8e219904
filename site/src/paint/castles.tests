import test_tabs { BrowserTab, wait }
import ../helpers/page {
  build_castles, color_of_cell, enlarge, in_hex, open_calm, point_at_cell, stuff_at,
}

with test_tabs

fn hex_at(tab: BrowserTab, x: F64, y: F64) -> Text { in_hex(color_of_cell(tab, x, y)) }

// It stands on columns 176 to 184, clear of the birds, and its top is at 45.05.
test "a castle is drawn on its nine columns, with battlements, a door and a flag" {
  set_time_limit(240s)
  tab = open_calm()
  build_castles(tab, [180])
  tab.click("Pause")
  enlarge(tab)
  for column in 175..=185 {
    x = F64(column) + 0.5
    expect (color_of_cell(tab, x, 43.7).a == 255) == (176 <= column <= 184)
    expect (color_of_cell(tab, x, 44.7).a == 255) == (176 <= column <= 184 and column % 2 == 0)
  }

  expect stuff_at(tab, 178.0, 45.5) == :oil and stuff_at(tab, 178.0, 39.0) == :sand
  expect hex_at(tab, 180.5, 40.0) == shadow and hex_at(tab, 181.5, 51.2) == Flag.red.color
}

test "an outline at the pointer shows whether a castle would fit, but only with that tool" {
  set_time_limit(240s)
  tab = open_calm()
  tab.click("Pause")
  enlarge(tab)
  point_at_cell(tab, 180.5, 20.0)
  wait(100ms)
  expect stuff_at(tab, 176.0, 43.0) == :oil
  tab.click("Build castle")
  point_at_cell(tab, 180.5, 20.0)
  wait(100ms)
  expect hex_at(tab, 176.0, 43.0) == fitting and hex_at(tab, 185.0, 43.0) == fitting

  // The sand is 19 cells high at column 125, and the cross is in the middle.
  point_at_cell(tab, 121.5, 20.0)
  wait(100ms)
  expect hex_at(tab, 117.0, 21.0) == refused and hex_at(tab, 121.5, 21.2) == refused
  expect stuff_at(tab, 176.0, 43.0) == :oil
  tab.hover("Shake")
  wait(100ms)
  expect stuff_at(tab, 117.0, 21.0) == :water
}

test "the lighthouse stays where it was when castles are built beside it" {
  set_time_limit(240s)
  tab = open_calm()
  enlarge(tab)
  (lamp, stripe) = (hex_at(tab, 194.2, 53.3), hex_at(tab, 194.2, 44.6))
  expect lamp == "#ffd45e"
  build_castles(tab, [174, 183])
  expect hex_at(tab, 194.2, 52.5) == lamp and hex_at(tab, 194.2, 43.8) == stripe
}

test "a worn castle is drawn lower on the side that was struck, and never above its sand" {
  sand = List.filled(208, 10.0)
  var worn = Castle(:red, 100, sand)
  worn.weather([castle.Blow { column: 96, inward: 1, grains: 80_000 }])
  skyline = skyline_of(worn, sand)
  heights = List.filled_by(width, i => skyline[3 * i + 1].y)
  expect heights == [12.0, 14.0, 15.0, 15.0, 16.0, 15.0, 16.0, 15.0, 16.0]
  for i, point in skyline { expect point.y <= 10.0 + in_cells(worn.grains[i / 3]) }
}
