import widgets/dialog
import widgets/shortcuts
import ./keys

pub view About(on.close) {
  <dialog.Dialog class="about" aria-label="About this bottle" on.close={on.close()}>
    // The focus starts here, or a small screen would open scrolled down to the button.
    <h2 tabindex="-1" autofocus>"About this bottle"</h2>
    <p>
      "It's full to the cork with blue water and clear oil. The water is only a little heavier, so"
      " its waves move in slow motion. Rock it in time with the slosh, and they'll grow."
    </p>
    <p>"Still lets the waves die away slowly, and Calm settles the sea within two seconds."</p>
    <p>
      "Nothing gets in or out. Each liquid keeps its exact count of units, droplets and all, and"
      " the sand that you pile up comes from the rest of the beach."
    </p>
    <p>
      "The sandpipers feed on what a wave leaves behind. Each one watches the nearest water that it"
      " can see on each side, and decides for itself when to run. Pip is the boldest, and Moth the"
      " most timid."
    </p>
    <p>
      "Build castle turns out a sandcastle on dry sand, and up to three can stand at once. Moving"
      " water wears a castle away, the faster the more, and with a quarter of its sand left it"
      " slumps. Its caption counts the waves that it has met. The birds hop over it, and can't see"
      " through it. To level one, shape the sand where it stands, or choose a beach."
    </p>
    <h3>"Keys"</h3>
    <p>"Hold " <kbd>"←"</kbd> " or " <kbd>"→"</kbd> " to tip that end down."</p>
    <p>
      "With Shape sand, those move a trowel. Hold " <kbd>"↑"</kbd> " to heap the sand there, or "
      <kbd>"↓"</kbd> " to dig."
    </p>
    <p>"With Build castle, they move the outline, and " <kbd>"↑"</kbd> " builds."</p>
    <shortcuts.Sheet commands={keys.commands}/>
    <footer><button class="primary" on.click={on.close()}>"Back to the shore"</button></footer>
  </dialog.Dialog>
}
