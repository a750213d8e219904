import site
import ./building
import ./controls { Controls, Toolbar }
import ./grip { Tool }
import ./readout { Readout }
import ./about { About }
import ./keys
import ./skyline { Skyline }
import ./stage { CloseUp, Picture }
import ./state

const config = site.Config { base: "./", wasm: ["site/src/world"] }

table hint(tool: Tool, shows_sight: Bool) -> Str {
  :shape | _     => "Drag the sand up or down, or use the arrow keys."
  :build | _     => "Press on dry sand to build a castle, or use the arrow keys."
  :tip   | true  => "A bird runs when the water it sees reaches its flag."
  :tip   | false => "Drag either end up or down to send a wave."
}

view Page() {
  <main class="dark" on.keydown={keys.press(event)} on.keyup={keys.release(event)}>
    <div class="stage">
      <Skyline/>
      <Picture/>
      <header>
        <h1>"Surf in a Bottle"</h1>
        <Toolbar/>
      </header>
      <p class="hint" class.refused={building.refusal is not none} role="status">
        {building.refusal?.hint else hint(state.tool, state.shows_sight)}
      </p>
    </div>
    <CloseUp/>
    <div class="sill">
      <Controls/>
      <Readout/>
    </div>
    if state.shows_about { <About on.close={state.show_about(false)}/> }
  </main>
}
