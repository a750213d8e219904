import browser
import site
import ./camera
import ./paint/picture
import ./scene { Controls }
import ./world

const config = site.Config { base: "./", wasm: ["site/src/world"] }

fn animate(canvas: HTMLCanvasElement) {
  var bottle = world.new_world()
  var last_frame = await Window.next_frame()
  loop {
    now = await Window.next_frame()
    bottle.advance(Controls { swell: :surf }, (now - last_frame) / 1000.0)
    last_frame = now
    picture.paint(canvas, bottle.scene(), camera.whole_bottle)
  }
}

view Page() {
  <main class="dark">
    <div class="stage">
      <header>
        <h1>"Surf in a Bottle"</h1>
      </header>
      <canvas
        id="bottle"
        role="img"
        aria-label="The bottle"
        on.mount={await animate(element)}
      ></canvas>
    </div>
  </main>
}
