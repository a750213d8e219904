// The picture of the bottle, and the loop that keeps it moving.
import browser
import ./building
import ./hush
import ./paint/picture
import ./state
import ./world

task animate {
  painter = picture.Painter()
  var bottle = world.new_world()
  if state.swell != :still { bottle.nudge() }
  var last_frame = await Window.next_frame()
  loop {
    now = await Window.next_frame()
    scene = state.advance(edit bottle, (now - last_frame) / 1000.0)
    last_frame = now
    if not state.is_paused { hush.play(scene) }
    (shot, other) = (state.viewpoint.shot(scene.pose), state.viewpoint.other_shot(scene.pose))
    marks = picture.Marks {
      shows_sight: state.shows_sight,
      trowel: state.trowel,
      outline: building.outline,
    }

    painter.paint(document.element("canvas#bottle"), scene, shot, marks)
    painter.paint(document.element("canvas#close-up"), scene, other, marks)
  }
}

fn describe(degrees: Int) -> Text {
  if degrees == 0 { return "The bottle, lying level" }
  "The bottle, with its {if degrees > 0 { "neck" } else { "base" }} tipped down {degrees.abs()}°"
}

pub view Picture() {
  live degrees = state.pose.tilt.to_degrees().round().to_int_clamped()

  <canvas
    id="bottle"
    class="tool-{state.tool.name}"
    class.gripped={state.grip is not none}
    role="img"
    aria-label={describe(@degrees)}
    on.pointerdown={state.press(event)}
    on.pointermove={state.drag(event)}
    on.pointerup={state.release(event)}
    on.pointerleave={state.leave()}
    on.pointercancel={state.release(event)}
  ></canvas>
}

// The style sheet shows this only on an upright screen, where the whole bottle is small.
pub view CloseUp() {
  <div class="stage inset">
    <canvas
      id="close-up"
      role="img"
      aria-label={if state.is_close { "The whole bottle" } else { "The birds at the water's edge" }}
    ></canvas>
  </div>
}
