import widgets/dialog
import widgets/shortcuts
import ./keys

pub view About(on.close) {
  <dialog.Dialog class="about" aria-label="About this bottle" on.close={on.close()}>
    <h2>"About this bottle"</h2>
    <p>
      "It's full to the cork with blue water and clear oil. The water is only a little heavier, so"
      " its waves move in slow motion. Rock it in time with the slosh, and they'll grow."
    </p>
    <p>
      "Nothing gets in or out. Each liquid keeps its exact count of units, droplets and all, and"
      " the sand that you pile up comes from the rest of the beach."
    </p>
    <p>
      "The sandpipers feed on what a wave leaves behind. Each one watches the nearest water that it"
      " can see on each side, and decides for itself when to run. Pip is the boldest, and Moth the"
      " most timid."
    </p>
    <h3>"Keys"</h3>
    <p>"Hold " <kbd>"←"</kbd> " or " <kbd>"→"</kbd> " to tip that end down."</p>
    <p>
      "With Shape sand, those move a trowel. Hold " <kbd>"↑"</kbd> " to heap the sand there, or "
      <kbd>"↓"</kbd> " to dig."
    </p>
    <shortcuts.Sheet commands={keys.commands}/>
    <footer><button class="primary" on.click={on.close()}>"Back to the shore"</button></footer>
  </dialog.Dialog>
}
