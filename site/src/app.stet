import site
import ./controls { Controls, Toolbar }
import ./grip { Tool }
import ./readout { Readout }
import ./shore { Side }
import ./skyline { Skyline }
import ./stage { CloseUp, Picture }
import ./state

const config = site.Config { base: "./", wasm: ["site/src/world"] }

table hint(tool: Tool, shows_sight: Bool) -> Str {
  :shape | _     => "Hold and drag in the bottle, and the sand follows."
  :tip   | true  => "A bird runs when the water it sees reaches its flag."
  :tip   | false => "Drag either end up or down to send a wave."
}

table arrow(key: Str) -> Side? {
  "ArrowLeft"  => :left
  "ArrowRight" => :right
  else         => none
}

fn press_key(event: KeyEvent) {
  // With a modifier, an arrow is the browser's, as for going back.
  if event.alt or event.ctrl or event.meta { return }
  side = arrow(event.key) else return
  event.prevent_default()
  state.hold_arrow(side)
}

view Page() {
  <main
    class="dark"
    on.keydown={press_key(event)}
    on.keyup={if arrow(event.key) is some(side) { state.release_arrow(side) }}
  >
    <div class="stage">
      <Skyline/>
      <Picture/>
      <header>
        <h1>"Surf in a Bottle"</h1>
        <Toolbar/>
      </header>
      <p class="hint">{hint(state.tool, state.shows_sight)}</p>
    </div>
    <CloseUp/>
    <div class="sill">
      <Controls/>
      <Readout/>
    </div>
  </main>
}
