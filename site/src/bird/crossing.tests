import ../helpers/shores { with_castle }
import ../helpers/worlds { frame }

test "a bird on a castle stays there to watch a wave that's coming" {
  var bird = Bird { ..bird_at(146.5, wick), left: Lookout { speed: 12.0 } }
  for step in 0..30 {
    bird.advance(with_castle(water_up_to(116 + step / 10), 150), 1.0 / 120.0)
    expect bird.activity == :watching and bird.position == Vector { x: 146.5, y: 16.0 }
  }
}

test "a bird that's behind a row of castles crosses them all, and feeds by the sea" {
  var shore = water_up_to(110), bird = bird_at(190.0, bold)
  for middle in [160, 169, 178] { shore = with_castle(shore, middle) }
  for _ in 0..20 * 60 {
    bird.advance(shore, frame)
    expect bird.activity is not :running | :flying and bird.position.y >= bird.ground(shore)
    expect bird.activity != :feeding or not 153 <= bird.column() <= 185
  }

  expect bird.column() < 125
}

test "a bird waits on a castle for the water to go out, and after four seconds turns back" {
  goes_out = each(false, true)
  var bird = bird_at(146.5, timid), step = 0
  while bird.activity != :feeding {
    edge = if goes_out and step > 240 { max(130 - (step - 240) / 12, 115) } else { 130 }
    bird.advance(with_castle(water_up_to(edge), 150), 1.0 / 120.0)
    step += 1
    if step < (if goes_out { 240 } else { 475 }) { expect bird.activity == :watching }
    expect step < 800
  }

  expect if goes_out { bird.column() <= 142 } else { bird.column() >= 158 }
}

test "a bird at the back of a castle sets off over it, whether the hidden water is in or out" {
  var bird = bird_at(156.5, bold)
  bird.advance(with_castle(water_up_to(each(110, 145)), 150), frame)
  expect bird.front(:left) is none and bird.position.x < 156.5
}

test "a bird scouts over a castle, and is chasing only once it has seen the water go out" {
  is_ebbing = each(false, true)
  var bird = bird_at(160.5, bold), gaits = List<Activity>()
  for step in 0..90 {
    bird.advance(with_castle(water_up_to(if is_ebbing { 125 - step / 3 } else { 110 }), 150), frame)
    if bird.is_on_castle(with_castle(water_up_to(0), 150)) or gaits.is_empty() {
      if gaits.last() != bird.activity { gaits.push(bird.activity) }
    }
  }

  expect gaits == if is_ebbing { [:scouting, :chasing] } else { [:scouting] }
  expect bird.column() <= 142
}

test "a bird looks over a castle where the sand falls away, unless it has surf on its own side" {
  has_surf = each(false, true)
  var shore = with_castle(water_up_to(100), 150), bird = bird_at(125.5, bold)
  for column in 155..170 { shore.spots[column].sand = 255 - column }
  if has_surf { bird.left.since_wave = 0.0 }
  bird.advance(shore, frame)
  expect (bird.activity == :scouting) == not has_surf
}
