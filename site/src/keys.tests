import test_tabs { wait }
import ./page { color_of_cell, is_chosen, open_calm, picture, stuff_at }

with test_tabs

test "each key does what its button does, and only once if it's held" {
  set_time_limit(120s)
  tab = open_calm()
  for (key, button) in [
    ("t", "Shape sand"), ("c", "Close-up"), ("b", "What birds see"), ("m", "Sound"),
  ] {
    tab.key_down(key)
    tab.key_repeat(key)
    tab.key_up(key)
    expect is_chosen(tab, button)
    tab.press(key)
    expect not is_chosen(tab, button)
  }

  tab.press("p")
  expect tab.is_visible("Play")
  tab.press("s")
  expect tab.is_visible("Pause")
}

test "an arrow that's let go while About is open doesn't leave the bottle tipped" {
  set_time_limit(120s)
  tab = open_calm()
  tab.key_down("left")
  tab.press("?")
  expect tab.is_visible("Back to the shore")
  tab.key_up("left")
  tab.click("Back to the shore")
  wait(1s)
  expect not tab.is_visible("Back to the shore")
  expect tab.name_of(picture) == "The bottle, lying level"
}

// The trowel starts at column 124, where the strand is 18 cells high.
test "the sand can be heaped up with only a keyboard" {
  set_time_limit(120s)
  tab = open_calm()
  tab.press("t")
  expect stuff_at(tab, 124.0, 22.0) == :water
  tab.key_down("up")
  wait(1s)
  tab.key_up("up")
  expect stuff_at(tab, 124.0, 22.0) == :sand and not is_chosen(tab, "Strand")
}

test "the keys can heap sand up or dig it away, on either side, and don't tip the bottle" {
  set_time_limit(240s)
  (way, time, x, sand) = each(("left", 500ms, 104.0, 10.4), ("right", 1s, 164.0, 32.6))
  (key, y) = each(("up", sand + 9.0), ("down", sand - 4.0))
  tab = open_calm()
  tab.click("Shape sand")
  tab.key_down(way)
  wait(time)
  tab.key_up(way)
  expect tab.name_of(picture) == "The bottle, lying level" and is_chosen(tab, "Strand")

  // These look just beside the trowel, which would hide the sand.
  expect (stuff_at(tab, x + 3.0, y) == :sand) == (key == "down")
  tab.key_down(key)
  wait(1500ms)
  tab.key_up(key)
  expect (stuff_at(tab, x + 3.0, y) == :sand) == (key == "up")
}

test "the trowel shows where the keys will shape the sand, until the other tool is chosen" {
  set_time_limit(120s)
  tab = open_calm()
  tab.press("t")
  tab.key_down("left")
  wait(500ms)
  tab.key_up("left")
  expect color_of_cell(tab, 104.0, 13.8).r > 200
  tab.press("t")
  wait(100ms)
  expect stuff_at(tab, 104.0, 13.8) == :water
}
