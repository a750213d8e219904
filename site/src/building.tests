import test_tabs { wait }
import ./helpers/page { build_castles, hint_on, open_calm, picture, point_at_cell, press_column }

with test_tabs

const usual_hint = "Press on dry sand to build a castle, or use the arrow keys."

test "the hint gives the first reason that a castle is refused, until one is built" {
  set_time_limit(120s)
  tab = open_calm()
  tab.click("Build castle")
  for (column, hint) in [
    (150, "Not there: water covers some of that sand."),
    (196, "Too high there: its top would be above height 47."),
    (165, usual_hint),
    (173, "Not on bare glass, off the beach or on another castle."),
    (174, usual_hint),
    (183, usual_hint),
    (140, "No more for now: three castles are standing."),
  ] {
    press_column(tab, column)
    expect hint_on(tab) == hint
  }

  tab.click("Tip")
  expect hint_on(tab) == "Drag either end up or down to send a wave."
}

test "the hint that three castles are standing stays until one falls" {
  set_time_limit(240s)
  tab = open_calm()
  build_castles(tab, [156, 174, 183, 165])
  tab.click("Storm")
  var quarter_seconds = 0
  while tab.is_visible("Red castle") {
    expect hint_on(tab) == "No more for now: three castles are standing." and quarter_seconds < 60
    wait(250ms)
    quarter_seconds += 1
  }

  expect quarter_seconds > 52 and hint_on(tab) == usual_hint
}

test "choosing a beach puts back the usual hint for building" {
  set_time_limit(120s)
  tab = open_calm()
  build_castles(tab, [150])
  expect hint_on(tab) == "Not there: water covers some of that sand."
  tab.click("Bank")
  expect hint_on(tab) == usual_hint
}

test "building ends a pause and leaves the cradle rocking, and a refused press changes nothing" {
  set_time_limit(120s)
  tab = open_calm()
  tab.click("Pause")
  build_castles(tab, [150])
  expect tab.is_visible("Play")
  point_at_cell(tab, 165.5, 50.0)
  tab.pointer_down()
  wait(100ms)
  expect tab.is_visible("Pause")
  tab.press_in("Storm", "enter")
  wait(1s)
  expect tab.name_of(picture) != "The bottle, lying level"
}
