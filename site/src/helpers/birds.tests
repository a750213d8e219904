// Questions about what birds are doing.
import ../bird { Activity, Bird }
import ../shore { Side }

// Given a bird at each 120th of a second, checks that it never turns around three times in a fifth
// of a second, and that no flight is over as soon as that.
pub fn expect_no_dithering(steps: [Bird]) {
  var turns = List<Int>(), took_off = 0
  for step in 1..steps.size {
    (before, now) = (steps[step - 1], steps[step])
    if now.facing != before.facing { turns.push(step) }
    if now.activity == :flying and before.activity != :flying { took_off = step }
    if now.activity != :flying and before.activity == :flying { expect step - took_off > 24 }
  }

  expect every turn in 2..turns.size { turns[turn] - turns[turn - 2] > 24 }
}

// Whether two birds that are each doing one of these things are under so many columns apart.
pub fn has_pair_within(birds: [Bird], gap: F64, activities: [Activity]) -> Bool {
  chosen = birds.filter(bird => activities.has(bird.activity))
  places = chosen.map(bird => bird.position.x)
  any i in 0..places.size {
    any j in 0..i { (places[i] - places[j]).abs() < gap }
  }
}

// Whether a bird is chasing water that it can see going out on this side.
pub fn is_chasing_out(bird: Bird, sea: Side) -> Bool {
  is_going_out = bird.front(sea) is not none and bird.lookout(sea).speed < -2.0
  bird.activity == :chasing and bird.facing == sea and is_going_out
}

// Whether four birds are within two columns of one of them.
pub fn is_piled_up(birds: [Bird]) -> Bool {
  birds.any(bird => birds.count(other => (other.column() - bird.column()).abs() <= 2) >= 4)
}
