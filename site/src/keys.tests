import test_tabs { BrowserTab, css, wait }
import ./helpers/page {
  color_of_cell, hint_on, is_chosen, open_calm, open_small, picture, point_at_cell,
  shows_calm_strand, stuff_at,
}

with test_tabs

test "each key does what its button does, and only once if it's held" {
  set_time_limit(120s)
  tab = open_calm()
  for tool in ["Shape sand", "Build castle", "Tip"] {
    tab.key_down("t")
    tab.key_repeat("t")
    tab.key_up("t")
    expect ["Tip", "Shape sand", "Build castle"].filter(button => is_chosen(tab, button)) == [tool]
  }

  for (key, button) in [("c", "Close-up"), ("b", "What birds see"), ("m", "Sound")] {
    tab.key_down(key)
    tab.key_repeat(key)
    tab.key_up(key)
    expect is_chosen(tab, button)
    tab.press(key)
    expect not is_chosen(tab, button)
  }

  tab.press("p")
  expect tab.is_visible("Play")
  tab.press("s")
  expect tab.is_visible("Pause")
}

test "a key that Tip has no use for, or that comes with a modifier, doesn't end a pause" {
  set_time_limit(120s)
  tab = open_calm()
  tab.click("Pause")
  for key in ["up", "down", "ctrl+s", "alt+q", "ctrl+t"] {
    tab.press(key)
    wait(100ms)
    expect tab.is_visible("Play") and is_chosen(tab, "Tip")
  }

  tab.press("s")
  expect tab.is_visible("Pause")
}

test "an arrow that's let go while About is open doesn't leave the bottle tipped" {
  set_time_limit(120s)
  tab = open_calm()
  tab.key_down("left")
  tab.press("?")
  expect tab.is_visible("Back to the shore")
  tab.key_up("left")
  tab.click("Back to the shore")
  wait(1s)
  expect not tab.is_visible("Back to the shore")
  expect tab.name_of(picture) == "The bottle, lying level"
}

// The trowel starts at column 124, where the strand is 18 cells high.
test "the sand can be heaped up with only a keyboard" {
  set_time_limit(120s)
  tab = open_calm()
  tab.press("t")
  expect stuff_at(tab, 124.0, 22.0) == :water
  tab.key_down("up")
  wait(1s)
  tab.key_up("up")
  expect stuff_at(tab, 124.0, 22.0) == :sand and not is_chosen(tab, "Strand")
}

test "the keys can heap sand up or dig it away, on either side, and don't tip the bottle" {
  set_time_limit(240s)
  (way, time, x, sand) = each(("left", 500ms, 104.0, 10.4), ("right", 1s, 164.0, 32.6))
  (key, y) = each(("up", sand + 9.0), ("down", sand - 4.0))
  tab = open_calm()
  tab.click("Shape sand")
  tab.key_down(way)
  wait(time)
  tab.key_up(way)
  expect tab.name_of(picture) == "The bottle, lying level" and is_chosen(tab, "Strand")

  // These look just beside the trowel, which would hide the sand.
  expect (stuff_at(tab, x + 3.0, y) == :sand) == (key == "down")
  tab.key_down(key)
  wait(1500ms)
  tab.key_up(key)
  expect (stuff_at(tab, x + 3.0, y) == :sand) == (key == "up")
}

test "the trowel shows where the keys will shape the sand, until another tool is chosen" {
  set_time_limit(120s)
  tab = open_calm()
  tab.press("t")
  tab.key_down("left")
  wait(500ms)
  tab.key_up("left")
  expect color_of_cell(tab, 104.0, 13.8).r > 200
  tab.press("t")
  wait(100ms)
  expect stuff_at(tab, 104.0, 13.8) == :water
}

fn slide_outline(tab: BrowserTab, way: Str, time: Duration) {
  tab.key_down(way)
  wait(time)
  tab.key_up(way)
}

// The outline starts at column 124, in the sea, and moves 40 columns a second.
test "a castle can be built with only a keyboard, and holding the key builds just one" {
  set_time_limit(120s)
  tab = open_calm()
  tab.press("t")
  tab.press("t")
  wait(100ms)
  expect color_of_cell(tab, 124.5, 22.3).r > 200
  tab.press("up")
  wait(100ms)
  expect hint_on(tab) == "Not there: water covers some of that sand."

  slide_outline(tab, "right", 1400ms)
  expect stuff_at(tab, 178.0, 42.0) == :oil
  tab.key_down("up")
  wait(100ms)
  expect stuff_at(tab, 178.0, 42.0) == :sand
  slide_outline(tab, "left", 400ms)
  for _ in 0..5 {
    tab.key_repeat("up")
    wait(100ms)
  }

  tab.key_up("up")
  expect tab.count(css(".castles li")) == 1 and hint_on(tab).starts_with("Press on dry sand")
  expect tab.name_of(picture) == "The bottle, lying level" and is_chosen(tab, "Strand")
}

test "the up arrow builds where the pointer's outline is, but not from behind About" {
  set_time_limit(120s)
  tab = open_calm()
  tab.click("Build castle")
  point_at_cell(tab, 180.5, 20.0)
  tab.press("down")
  tab.press("up")
  slide_outline(tab, "left", 400ms)
  expect stuff_at(tab, 178.0, 42.0) == :sand

  tab.press("?")
  tab.press("up")
  wait(100ms)
  expect tab.has_text(css(".about"), "Build castle turns out a sandcastle")
  expect tab.count(css(".castles li")) == 1
}

test "Q calms a storm that's being shaken" {
  set_time_limit(240s)
  tab = open_small()
  tab.click("Storm")
  wait(30s)
  tab.click("Shake")
  wait(1s)
  expect not tab.is_visible("none in droplets")
  tab.press("q")
  wait(2s)
  expect shows_calm_strand(tab)
}

test "of Shake and Calm, the later wins, even within one frame" {
  set_time_limit(120s)
  tab = open_calm()
  (first, last) = each(("s", "q"), ("q", "s"))
  tab.press(first)
  tab.press(last)
  wait(2s)
  expect shows_calm_strand(tab) == (last == "q")
}

test "Q does nothing while an arrow holds the bottle, then or afterwards" {
  set_time_limit(120s)
  tab = open_small()
  tab.key_down("right")
  wait(1s)
  tab.press("q")
  for _ in 0..2 {
    wait(1s)
    expect tab.name_of(picture) == "The bottle, with its base tipped down 14°"
    expect is_chosen(tab, "Surf")
  }

  tab.press("p")
  tab.press("q")
  tab.key_up("right")
  expect tab.is_visible("Play")
  tab.press("p")
  wait(2s)
  expect is_chosen(tab, "Surf") and tab.name_of(picture) != "The bottle, lying level"
}

test "Q does nothing while a pointer holds the bottle, or sand is being shaped" {
  set_time_limit(120s)
  tab = open_small()
  (tool, key) = each(("Tip", ""), ("Shape sand", ""), ("Shape sand", "up"))
  tab.click(tool)
  point_at_cell(tab, 100.0, 24.0)
  if key == "" { tab.pointer_down() } else { tab.key_down(key) }
  wait(100ms)
  tab.press("q")
  wait(100ms)
  expect is_chosen(tab, "Surf")
  if key == "" { tab.pointer_up() } else { tab.key_up(key) }
  tab.press("q")
  expect is_chosen(tab, "Still")
}
