import site
import ./controls { Controls, Toolbar }
import ./grip { Tool }
import ./readout { Readout }
import ./shore { Side }
import ./stage { Picture }
import ./state

const config = site.Config { base: "./", wasm: ["site/src/world"] }

table hint(tool: Tool) -> Str {
  :tip   => "Drag either end up or down to send a wave."
  :shape => "Hold and drag in the bottle, and the sand follows."
}

table arrow(key: Str) -> Side? {
  "ArrowLeft"  => :left
  "ArrowRight" => :right
  else         => none
}

fn press_key(event: KeyEvent) {
  // With a modifier, an arrow is the browser's, as for going back.
  if event.alt or event.ctrl or event.meta { return }
  side = arrow(event.key) else return
  event.prevent_default()
  state.hold_arrow(side)
}

view Page() {
  <main
    class="dark"
    on.keydown={press_key(event)}
    on.keyup={if arrow(event.key) is some(side) { state.release_arrow(side) }}
  >
    <div class="stage">
      <Picture/>
      <header>
        <hgroup>
          <h1>"Surf in a Bottle"</h1>
          <p>{hint(state.tool)}</p>
        </hgroup>
        <Toolbar/>
      </header>
    </div>
    <div class="sill">
      <Controls/>
      <Readout/>
    </div>
  </main>
}
