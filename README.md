# Surf in a Bottle

A sealed bottle of blue water and clear oil rocks on a city windowsill. Slow breakers climb a tiny
beach inside it, curl over and burst into droplets, and five sandpipers chase each wave out and run
from the next. The waves come from a small fluid simulation, drawn on a 2D canvas.

    stet run --watch    # serves it at http://127.0.0.1:8080
    stet test           # the page tests need Chromium
    stet release        # writes the site to site/dist

It's written in Stet, whose pages are experimental. It has been tried only in Chromium.

## How to use it

- **Tip** it by dragging either end up or down, or by holding ← or →. Drag sideways to jostle it, or
  press **Shake**. When you let go, the **cradle** rocks it, from Still to Storm.
- **Shape sand** draws the sand toward your pointer. There are also four ready-made beaches.
- **Close-up** follows the birds. **What birds see** draws each one's line of sight, and a flag where
  the water would make it run. **About** lists the keys.

Sound is off until you ask for it. If your device asks for less motion, the cradle starts still.
Anything that you do to the bottle ends a pause. Nothing is saved, so a reload gives a new bottle.

## The rules

**Oil and water each keep their exact count of units, including the droplets.**

- Proved: each liquid's cells and droplets always add up to what the bottle was sealed with, and no
  step, shake or change of beach alters that amount. The totals that are handed to the page are
  counted afresh, and equal it.
- Proved: no cell holds less than nothing, no droplet is empty, and no solid cell holds any liquid.
- Only tested: that the page prints those totals, and that the picture matches the cells and droplets.

**Each bird decides when to run from the wave front that it can see.**

- Proved: each time a bird looks, its front is the nearest water that passes the line-of-sight check
  from its own eye, and it has no front if no water does.
- Proved: a bird runs only when that front is within its own alarm distance, and then it always runs
  or flies. That distance is always more than the bird's reach. It faces away from the front as it
  runs, and it flies if water covers the place where it stands.
- Only tested: the line-of-sight check itself, in which dunes hide low water, and how the alarm
  distance follows a bird's temper and the wave's speed.

**A bird feeds only on uncovered sand.**

- Proved: whenever a bird is feeding or catches a morsel, the latest survey of the shore has no water
  on its column or on the three to each side.
- Only tested: that the survey matches the water that's drawn, and that the birds do chase and eat.

Sand counts as covered when there's mostly water in any of the four cells from its surface up. A
loose droplet doesn't cover it, and nor does the last film of a wave as it drains through the sand.

**The rest is only tested:** that waves run up the beach, that sliding layers curl, that droplets
form and rejoin their own side, that the amount of sand stays the same, and the controls. How a wave
steepens, and how it all looks, were judged by eye. The sound is tested only for playing without an
error, and nobody has listened to it.

## The code

It's all in site/src. The first three groups have no vars or views, and run as Wasm.

| Part | Files |
|-|-|
| The counts | `liquid` and `sea` make every move of every unit. The physics only proposes them. |
| The physics | `current` is the flow, `boundary` carries the liquids with it, and `spray` makes the droplets. `beach`, `glass` and `motion` are the sand, the bottle and its rocking. |
| The birds | `shore` is what can be seen, `bird` decides, and `flock` feeds them. |
| One frame | `world` steps it all 120 times a second and gives a `scene`, with help from `outline`, `light` and `foam`. |
| The page | `state` has what a person can do, `stage` has the frame loop, and paint/ draws. |

The liquids share one current, as liquids of nearly equal weight do, and have no surface tension. A
fixed unevenness along the bottle gives curls somewhere to start. Foam is only decoration. Below 30
frames a second, the surf slows down.

It uses Stet's look, icons, dialog and shortcuts. It leaves extra/zoomable and extra/gestures, which
turn a drag into a pan, because here a drag tips the bottle and the close-up steers itself. It leaves
extra/data_table because the five birds are a row of captions, with nothing to sort or filter.
