// The buttons under the picture.
import icons { Icon }
import ./beach { Shape }
import ./hush
import ./motion { Swell }
import ./state

pub view Controls() {
  <div class="controls">
    <Group label="Your hand">
      <button aria-pressed={state.tool == :tip} on.click={state.choose_tool(:tip)}>
        <Icon name={icons.hand}/>"Tip"
      </button>
      <button aria-pressed={state.tool == :shape} on.click={state.choose_tool(:shape)}>
        <Icon name={icons.shovel}/>"Shape sand"
      </button>
      <button aria-pressed={state.tool == :build} on.click={state.choose_tool(:build)}>
        <Icon name={icons.castle}/>"Build castle"
      </button>
    </Group>
    <div class="pair">
      <button class="primary" on.click={state.shake()}><Icon name={icons.vibrate}/>"Shake"</button>
      <button on.click={state.calm_down()}><Icon name={icons.feather}/>"Calm"</button>
    </div>
    <Group label="Cradle">
      for swell in Swell.all {
        <button aria-pressed={state.swell == swell} on.click={state.choose_swell(swell)}>
          {swell.label}
        </button>
      }
    </Group>
    <Group label="Beach">
      for shape in Shape.all {
        <button aria-pressed={state.shape == shape} on.click={state.choose_beach(shape)}>
          {shape.label}
        </button>
      }
    </Group>
  </div>
}

view Group(label: Str, children: view()) {
  <div class="group" role="group" aria-label={label}>
    <span class="caption" aria-hidden="true">{label}</span>
    <div class="segmented">children()</div>
  </div>
}

pub view Toolbar() {
  <div class="toolbar">
    <button aria-pressed={state.is_close} on.click={state.toggle_close_up()}>
      <Icon name={icons.zoom_in}/>
      <span>"Close-up"</span>
    </button>
    <button aria-pressed={state.shows_sight} on.click={state.toggle_sight()}>
      <Icon name={icons.eye}/>
      <span>"What birds see"</span>
    </button>
    <button aria-pressed={hush.is_on} on.click={hush.toggle()}>
      <Icon name={if hush.is_on { icons.volume_2 } else { icons.volume_x }}/>
      <span>"Sound"</span>
    </button>
    <button on.click={state.toggle_pause()}>
      <Icon name={if state.is_paused { icons.play } else { icons.pause }}/>
      <span>
        if state.is_paused { "Play" } else { "Pause" }
      </span>
    </button>
    <button on.click={state.show_about(true)}>
      <Icon name={icons.info}/>
      <span>"About"</span>
    </button>
  </div>
}
