import ../helpers/shores { flat_shore, with_castle, with_dune }
import ../helpers/worlds { frame }

test "a bird that has seen a puddle behind a castle doesn't make for it again once it's hidden" {
  shore = with_castle(flat_shore(column => column <= 110 or 155 <= column <= 160), 150)
  var bird = Bird { temper: bold, position: Vector { x: 153.5, y: 16.0 } }.looking(shore, frame)
  bird.position = Vector { x: 141.5, y: 10.0 }
  seconds = each(14, 16)
  for _ in 0..seconds * 60 { bird = bird.looking(shore, frame) }
  expect bird.front(:right) is none
  expect bird.safe_columns(:right, 40, shore) == if seconds == 14 { 8 } else { 40 }
}

test "a bird doesn't scout toward a puddle that it remembers, unless it has watched that go" {
  has_gone = each(false, true)
  wet = with_castle(flat_shore(column => 155 <= column <= 160), 150)
  var bird = bird_at(170.5, bold).looking(wet, frame)
  dry = with_castle(flat_shore(_ => false), 150)
  bird.position.x = 177.5
  bird.advance(with_dune(if has_gone { dry } else { wet }, 173), frame)
  expect bird.front(:left) is none and (bird.activity == :scouting) == has_gone
}
