// The keyboard. The arrows act for as long as they're held, except to build, and the other keys at
// a press.
import widgets/shortcuts { Command }
import ./hush
import ./state { Arrow }

pub type Action = shake | calm | switch_tool | close_up | sight | sound | pause | about

pub const commands: List<Command<Action>> = [
  Command { id: :shake, label: "Shake", keys: "s" },
  Command { id: :calm, label: "Calm", keys: "q" },
  Command { id: :switch_tool, label: "Next tool: tip, shape or build", keys: "t" },
  Command { id: :close_up, label: "Close-up", keys: "c" },
  Command { id: :sight, label: "What birds see", keys: "b" },
  Command { id: :sound, label: "Sound", keys: "m" },
  Command { id: :pause, label: "Pause or play", keys: "p" },
  Command { id: :about, label: "About", keys: "?" },
]

var listener = shortcuts.Listener()

fn arrow_of(event: KeyEvent) -> Arrow? { Arrow.all.first_where(arrow => arrow.key == event.key) }

pub fn press(event: KeyEvent) {
  // With a modifier a key is the browser's, as for going back.
  if event.alt or event.ctrl or event.meta { return }
  if arrow_of(event) is some(arrow) {
    if state.hold_arrow(arrow, event.repeat) { event.prevent_default() }
  } else if not event.repeat and @listener.press(event, commands) is some(chosen) {
    run(chosen)
  }
}

pub fn release(event: KeyEvent) {
  if arrow_of(event) is some(arrow) { state.release_arrow(arrow) }
}

fn run(chosen: Action) {
  match chosen {
    :shake => state.shake()
    :calm => state.calm_down()
    :switch_tool => state.choose_next_tool()
    :close_up => state.toggle_close_up()
    :sight => state.toggle_sight()
    :sound => hush.toggle()
    :pause => state.toggle_pause()
    :about => state.show_about(true)
  }
}
