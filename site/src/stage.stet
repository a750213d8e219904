// The picture of the bottle, and the loop that keeps it moving.
import browser
import ./camera
import ./paint/picture
import ./state
import ./world

task animate {
  painter = picture.Painter()
  var bottle = world.new_world()
  if state.swell != :still { bottle.nudge() }
  var last_frame = await Window.next_frame()
  loop {
    now = await Window.next_frame()
    scene = state.advance(edit bottle, (now - last_frame) / 1000.0)
    last_frame = now
    painter.paint(document.element("canvas#bottle"), scene, camera.whole_bottle)
  }
}

fn describe(degrees: Int) -> Text {
  if degrees == 0 { return "The bottle, lying level" }
  "The bottle, with its {if degrees > 0 { "neck" } else { "base" }} tipped down {degrees.abs()}°"
}

pub view Picture() {
  live degrees = state.pose.tilt.to_degrees().round().to_int_clamped()

  <canvas
    id="bottle"
    class="tool-{state.tool.name}"
    class.gripped={state.grip is not none}
    role="img"
    aria-label={describe(@degrees)}
    on.pointerdown={state.press(event, camera.whole_bottle)}
    on.pointermove={state.drag(event)}
    on.pointerup={state.release(event)}
    on.pointercancel={state.release(event)}
  ></canvas>
}
