// The sound of the surf, which is noise that swells with the foam, and the peep of a startled bird.
import browser
import random
import ./flock { Member }
import ./scene { Scene }

data Speakers { context: AudioContext, tone: BiquadFilterNode, volume: GainNode }

// A browser allows sound only after a click or a key press, so this is made when it's first wanted.
var speakers: Speakers? = none
var birds_in_the_air = 0
pub var is_on = false

pub fn toggle() {
  if @speakers is none and window.supports("AudioContext") { @speakers = connect_speakers() }
  @is_on = not @is_on and @speakers is not none
}

fn connect_speakers() -> Speakers {
  context = AudioContext()
  noise = AudioBufferSourceNode(context, buffer: noise_buffer(context))
  noise.loop = true
  tone = BiquadFilterNode(context, type: :lowpass, frequency: 300.0)
  volume = GainNode(context, gain: 0.0)
  noise.connect(tone)
  tone.connect(volume)
  volume.connect(context.destination)
  noise.start()
  Speakers { context, tone, volume }
}

fn noise_buffer(context: AudioContext) -> AudioBuffer {
  var rng = random.new(2)
  samples = List.filled_by(200_000, _ => F32(rng.float() * 2.0 - 1.0))
  buffer = context.create_buffer(1, samples.size, context.sample_rate)
  buffer.copy_to_channel(Float32Array(samples), 0)
  buffer
}

// From 0 for a sea with only its glitter, to 1 for one that's all foam.
fn roughness(flecks: Int) -> F64 { (F64(flecks - 60) / 600.0).clamp(0.0, 1.0).sqrt() }

expect roughness(0) == 0.0 and roughness(210) == 0.5 and roughness(2000) == 1.0

// Call this for each frame that the world moves. The sound dies away when the calls stop, as they
// do in a pause or a hidden tab.
pub fn play(scene: Scene) {
  flying = scene.members.filter(member => member.bird.activity == :flying)
  has_taken_off = flying.size > replace(edit @birds_in_the_air, flying.size)
  Speakers { context, tone, volume } = @speakers else return
  if not @is_on { return }

  (now, level) = (context.current_time, roughness(scene.flecks.size))
  tone.frequency.set_target_at_time(350.0 + 1900.0 * level, now, 0.3)
  volume.gain.cancel_scheduled_values(now)
  volume.gain.set_target_at_time(0.04 + 0.2 * level, now, 0.3)
  volume.gain.set_target_at_time(0.0, now + 0.25, 0.1)
  if has_taken_off and flying.min_by(member => member.bird.activity_time) is some(member) {
    peep(context, member)
  }
}

// The more timid the bird, the higher its voice.
fn peep(context: AudioContext, member: Member) {
  (now, pitch) = (context.current_time, 2500.0 + 45.0 * F64(member.name.margin))
  voice = OscillatorNode(context, frequency: pitch)
  voice.frequency.exponential_ramp_to_value_at_time(pitch * 1.3, now + 0.09)
  volume = GainNode(context, gain: 0.0)
  volume.gain.set_target_at_time(0.035, now, 0.01)
  volume.gain.set_target_at_time(0.0, now + 0.07, 0.02)
  voice.connect(volume)
  volume.connect(context.destination)
  voice.start(now)
  voice.stop(now + 0.25)
}
