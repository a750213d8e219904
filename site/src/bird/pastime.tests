import ../helpers/shores { flat_shore, with_castle, with_dune }
import ../helpers/worlds { frame }

test "a bird chases a wave as it goes out, and feeds where it was" {
  var bird = bird_at(160.0, bold)
  var seen = Set<Activity>()
  for tick in 0..300 {
    bird.advance(water_up_to(max(150 - tick / 5, 110)), frame)
    seen.add(bird.activity)
  }

  expect seen.has(:chasing) and seen.has(:feeding) and not seen.has(:running)
  expect 115 < bird.column() <= 123
}

test "a bird stops feeding when water comes within its reach unseen, but it doesn't run" {
  var bird = Bird { ..bird_at(110.5, bold), activity: :feeding }
  edge = each(106, 107)
  bird.advance(with_dune(water_up_to(edge), 108), frame)
  expect bird.front(:left) is none
    and bird.activity == if edge == 106 { :feeding } else { :watching }
}

test "a bird feeds only with sand all the way under it, and crosses bare glass to chase a wave" {
  var shore = water_up_to(100), bird = bird_at(150.0, bold), places = List<Int>()

  // The glass is at 20 tenths.
  for column, edit spot in shore.spots {
    spot.sand = if 125 <= column < 145 { 26 } else { 27 }
  }

  for _ in 0..600 {
    bird.advance(shore, frame)
    if bird.activity == :feeding { places.push(bird.column()) }
  }

  expect places.any(column => column < 122) and not places.any(column => 122 <= column < 148)
}

test "a bird feeds only with three clear columns between it and a castle" {
  shore = with_castle(flat_shore(_ => false), 150)
  column = each(142, 143, 150, 157, 158)
  var bird = Bird { ..bird_at(F64(column) + 0.5, bold), activity: :feeding }
  bird.advance(shore, frame)
  expect (bird.activity == :feeding) == (column is 142 | 158)
}
