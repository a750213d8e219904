import ../helpers/shores { with_dune }
import ../helpers/worlds { frame }

test "a bird doesn't run from water that a dune hides" {
  var hidden = bird_at(110.5, timid), exposed = bird_at(110.5, timid)
  hidden.advance(with_dune(water_up_to(100), 105), frame)
  exposed.advance(water_up_to(100), frame)
  expect hidden.activity == :watching and exposed.activity == :running
}

test "a bird's eye is four cells up, so it sees over a ridge that's below its line of sight" {
  // The line falls from 140 tenths to the water's 120, so it's at 130 half way.
  var shore = water_up_to(100)
  shore.spots[105].sand = 130
  expect bird_at(110.5, timid).looking(shore, frame).front(:left)?.column == 100

  // The lines to the next two columns pass the ridge at 130.9 and 131.7.
  shore.spots[105].sand = 131
  expect bird_at(110.5, timid).looking(shore, frame).front(:left)?.column == 98
}
