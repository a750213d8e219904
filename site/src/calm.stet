// When the sea settles, and how fast. There are two ways that it does. Calm settles it at once and
// quickly, and a bottle that's left alone comes to rest late and slowly. Either lasts until
// something is done to the bottle. settling.stet moves the liquids.
import ./pace { steps_per_second }
import ./sea { Sea }
import ./settling { Settling, settling_steps }

// The physics never quite stops by itself, since a bead of water can melt and form again
// without end. So a bottle that's been left alone for two minutes, by when the biggest waves have
// died away, settles as it does for Calm. It takes this many times as long, so as not to be
// noticed.
const steps_before_rest = 2 * 60 * steps_per_second
const rest_slowness = 16

// What has happened since anything was last done to the bottle, other than calming it.
pub type Stillness {
  pub readonly wants_calm: Bool = false,

  // These don't count any in which the sand was still sliding to a chosen beach.
  pub readonly steps_alone: Int = 0,
  pub readonly settling: Settling? = none,
}
  // The sea settles only when it's asked to or has been left alone, and then it keeps to its pace.
  claim @settling is none or @wants_calm or @steps_alone >= steps_before_rest
  claim @steps_settled() == settling_steps
    or @steps_alone <= steps_before_rest + rest_slowness * @steps_settled()

pub fn Stillness.new() -> Stillness { Stillness {} }

pub spec fn Stillness.steps_settled(self) -> Int { @settling?.steps_done else 0 }

// A second press doesn't start the settling again.
pub fn Stillness.ask_for_calm(edit self) { @wants_calm = true }

pub fn Stillness.should_settle(self) -> Bool { @wants_calm or @steps_alone >= steps_before_rest }

// A step in which the bottle is left alone, and its sea is left to the physics.
pub fn Stillness.wait(edit self) {
  proved require not @should_settle()

  @steps_alone += 1
}

// A step in which the bottle is left alone, and its sea is settling or has settled.
pub fn Stillness.settle(edit self, edit sea: Sea) {
  proved require @should_settle()

  if @settling is none { @settling = Settling(sea) }
  if edit @settling is some(settling) {
    is_due = @steps_alone >= steps_before_rest + rest_slowness * settling.steps_done
    if @wants_calm or is_due { settling.advance(edit sea) }
  }

  @steps_alone += 1
}
