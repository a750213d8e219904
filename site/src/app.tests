import test_tabs { becomes_true, css, wait }
import ./helpers/page {
  build_castles, is_chosen, morsels_on, on_picture, open_calm, open_small, picture, point_at_cell,
  shows_calm_strand, stuff_at,
}

with test_tabs

const level = "The bottle, lying level"

test "a calm bottle shows water up to its level, oil above that, and sand at the base" {
  set_time_limit(120s)
  tab = open_calm()
  expect stuff_at(tab, 70.0, 26.0) == :water and stuff_at(tab, 70.0, 28.0) == :oil
  expect stuff_at(tab, 120.0, 19.0) == :water and stuff_at(tab, 120.0, 15.0) == :sand
  expect stuff_at(tab, 190.0, 36.0) == :sand
}

test "the cradle rocks from the start" {
  set_time_limit(120s)
  tab = open_small()
  wait(2s)
  expect is_chosen(tab, "Surf")
    and tab.name_of(picture) == "The bottle, with its base tipped down 6°"
}

test "someone who asks for less motion has to start the cradle" {
  set_time_limit(120s)
  tab = open_calm()
  wait(1s)
  expect is_chosen(tab, "Still") and tab.name_of(picture) == level
  tab.click("Storm")
  wait(1s)
  expect tab.name_of(picture) == "The bottle, with its base tipped down 11°"
}

test "Lapping dips the base by 3°, and half a rocking later the neck" {
  set_time_limit(120s)
  tab = open_calm()
  tab.click("Lapping")
  wait(2s)
  expect tab.name_of(picture) == "The bottle, with its base tipped down 3°"
  wait(3400ms)
  expect tab.name_of(picture) == "The bottle, with its neck tipped down 3°"
}

test "dragging the base down sends the water up the beach, and letting go levels the bottle" {
  set_time_limit(120s)
  tab = open_calm()
  point_at_cell(tab, 192.0, 55.0)
  tab.pointer_down()

  // That's 14 cells down at 80 from the pivot, or 10°.
  point_at_cell(tab, 192.0, 41.0)
  wait(2500ms)
  expect tab.name_of(picture) == "The bottle, with its base tipped down 10°"
  tab.pointer_up()
  wait(1200ms)
  expect tab.name_of(picture) == level
  expect stuff_at(tab, 158.0, 33.0) == :water and stuff_at(tab, 40.0, 24.0) == :oil
}

test "the arrow keys tip the bottle while they're held, and cancel each other" {
  set_time_limit(120s)
  tab = open_calm()
  tab.key_down("left")
  wait(1200ms)
  expect tab.name_of(picture) == "The bottle, with its neck tipped down 14°"
  tab.key_down("right")
  wait(1200ms)
  expect tab.name_of(picture) == level
}

test "a second finger doesn't take the bottle, and a canceled touch lets go of it" {
  set_time_limit(120s)
  tab = open_calm()
  (base, lower, neck) =
    (on_picture(tab, 192.0, 55.0), on_picture(tab, 192.0, 41.0), on_picture(tab, 20.0, 40.0))
  tab.finger_down(picture, base.x, base.y)
  tab.finger_move(picture, lower.x, lower.y)
  tab.finger_down(picture, neck.x, neck.y, finger: 2)
  tab.finger_move(picture, neck.x, neck.y + 60.0, finger: 2)
  tab.finger_up(finger: 2)
  wait(1200ms)
  expect tab.name_of(picture) == "The bottle, with its base tipped down 10°"
  tab.cancel_touch()
  wait(1200ms)
  expect tab.name_of(picture) == level
}

test "leaving the window lets go of a held key" {
  set_time_limit(120s)
  tab = open_calm()
  tab.key_down("left")
  wait(300ms)
  expect tab.name_of(picture) != level
  tab.hide()
  tab.show()
  wait(1200ms)
  expect tab.name_of(picture) == level
}

test "a pause holds everything, until the bottle is touched" {
  set_time_limit(120s)
  tab = open_calm()
  tab.click("Storm")
  wait(300ms)
  tab.click("Pause")
  held_at = tab.name_of(picture)
  wait(500ms)
  expect tab.name_of(picture) == held_at and tab.is_visible("Play")
  tab.click("Shake")
  wait(500ms)
  expect tab.name_of(picture) != held_at and tab.is_visible("Pause")
}

test "a beach that's chosen while a finger is in the sand doesn't stay marked as chosen" {
  set_time_limit(120s)
  tab = open_calm()
  tab.click("Shape sand")
  point_at_cell(tab, 100.0, 24.0)
  tab.pointer_down()
  tab.press_in("Bank", "enter")
  wait(100ms)
  expect tab.is_focused("Bank") and not is_chosen(tab, "Bank")
}

test "nothing that's pressed at random breaks the page" {
  set_time_limit(240s)
  open_small().run_random_steps(30)
}

test "the sand follows a finger, and a ready-made beach takes its place" {
  set_time_limit(120s)
  tab = open_calm()
  tab.click("Shape sand")
  point_at_cell(tab, 100.0, 24.0)
  expect stuff_at(tab, 100.0, 19.0) == :water
  tab.pointer_down()
  wait(1500ms)
  tab.pointer_up()
  expect stuff_at(tab, 100.0, 19.0) == :sand and tab.name_of(picture) == level
  expect not is_chosen(tab, "Strand")

  tab.click("Bank")
  wait(2500ms)
  expect is_chosen(tab, "Bank")
  expect stuff_at(tab, 100.0, 10.0) == :water and stuff_at(tab, 160.0, 34.0) == :sand
}

test "Calm stills the cradle, levels the bottle and ends a pause, and the birds keep their morsels" {
  set_time_limit(240s)
  tab = open_small()
  wait(20s)
  tab.click("Pause")
  wait(100ms)
  before = morsels_on(tab)
  expect before.sum() > 0 and not shows_calm_strand(tab)
  tab.click("Calm")
  wait(2s)
  expect tab.is_visible("Pause") and shows_calm_strand(tab)
  for i, morsels in morsels_on(tab) { expect morsels >= before[i] }
}

test "README's example goes as it says, from a first wave to a first castle" {
  set_time_limit(240s)
  tab = open_small()
  wait(3s)
  tab.click("Calm")
  wait(2s)
  expect shows_calm_strand(tab)

  tab.key_down("right")
  wait(2s)
  tab.key_up("right")
  expect becomes_true(2s, () => tab.texts(css(".activity")).has("running"))

  tab.click("Calm")
  wait(2s)
  build_castles(tab, [167])
  expect tab.texts(css(".castles b, .wear")) == ["Red castle", "100% left, 0 waves"]

  tab.click("Surf")
  expect becomes_true(10s, () => tab.texts(css(".wear"))[0].ends_with("left, 1 wave"))
  expect not tab.texts(css(".wear"))[0].starts_with("100%")
}
