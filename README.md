# Surf in a Bottle

This is a web page for someone who misses the shore. A sealed bottle of blue water and clear oil
rocks on a city windowsill. Slow breakers climb a tiny beach inside it, curl over and burst into
droplets, and five sandpipers chase each wave out and run from the next. You can tip the bottle,
shake it, shape its sand, and build a sandcastle to see how long it lasts. The waves come from a
small fluid simulation, drawn on a 2D canvas.

## Run it

The page is written in Stet, whose pages are experimental, and it has been tried only in Chromium.
You need `stet`, and node 22.15 or later. In this folder, run:

    stet run

Then open http://127.0.0.1:8080, and try this:

1. Press **Calm**. Within two seconds the bottle is level and the sea is flat.
2. Hold **→** for two seconds, and let go. The beach dips, your first wave runs up it, and the birds
   run ahead of the water.
3. Press **Calm** again, and when the sea is flat choose **Build castle**.
4. Point at the dry sand, about a third of the way from the water's edge to the end of the bottle.
   A green outline shows that a castle fits there. Press, and a caption under the picture says "Red
   castle", with "100% left, 0 waves".
5. Choose **Surf**. The caption counts the waves that reach the castle, and shows how much is left.

To work on it, `stet run --watch` follows your edits, `stet prove` checks the proofs, and
`stet test` runs the tests, which need Chromium. `stet release` writes the site to site/dist.

## What's proved, in short

Stet proves these of the simulation, in the exact terms that the full rules give below:

- Oil and water each keep their exact count of units, including the droplets.
- A bird flees when water that it can see is too near, and runs only from such water.
- A bird feeds only on uncovered sand, and never right beside another that's feeding.
- A castle keeps out the liquids and the birds. It never gains sand, and only moving water wears it.
- A bottle that's left still for two and a half minutes has no droplets, and nothing in it wears.

The rest is only tested. That includes that waves steepen, curl and break, that droplets find their
way back, that puddles drain, and that the birds do chase the waves and eat. It's also only tested
that your presses reach the bottle, that it keeps time with the clock, and that the page prints and
paints what it's handed. How it looks was judged by eye. The sound is tested only for playing
without an error, and nobody has listened to it.

It isn't proved that a step of the simulation ends, or that it never panics, since some indexes and
sums are checked at run time.

## The controls

- **Tip** the bottle by dragging either end up or down, or by holding ← or →. Drag sideways to
  jostle it, or press **Shake**. Only a pointer can jostle it or hold it at part of a tilt.
- The **cradle** rocks it whenever you let go, from Still to Storm. If your device asks for less
  motion, the cradle starts still.
- **Calm**, or Q, sets the cradle to Still, ends any shake and settles the sea.
- **Shape sand** draws the sand toward your pointer. With this tool ← and → move a trowel instead,
  and ↑ and ↓ heap or dig where it stands. There are also four ready-made beaches.
- **Build castle** turns out a sandcastle where you press. An outline shows whether it would fit,
  and if it's refused, the hint says why. With this tool ← and → move the outline, and ↑ builds.
- **Close-up** follows the birds. An upright screen has a second picture, which shows the birds, or
  the whole bottle while Close-up is on. **What birds see** draws each bird's lines of sight, and a
  flag where the water would make it run. **About** lists the keys.

Sound is off until you ask for it. Anything that you do to the bottle ends a pause, but a castle
that's refused doesn't, and nor does a press of Calm that's ignored. Nothing is saved, so a reload
gives a new bottle.

## The rules in full

The bottle's inside is cut into square **cells**, 208 along and 68 high. A **column** is one upright
stack of them. Columns are numbered from the neck, on the left, to the base, and heights are counted
in cells from the bottom. A calm sea stands at height 27, and meets the opening beach at column 147.
A cell is either solid or holds about 10,000 **units** of liquid. The bottle moves on in **steps**,
120 to a second, and hands the page a **scene** to draw for each frame.

Sand is **covered** when at least half of the liquid is water in any of the six cells from its
surface up, which are those that a bird stands in. A loose droplet doesn't cover it, and nor does
the last film of a wave as it drains through the sand, or a lip that's more than six cells up. A
**front** is the nearest covered sand that a bird can see on one side.

The proofs are about steps and scenes. Where a rule is proved "of one bird", it's only tested that
the flock moves each bird by it.

### The amounts of oil, water and sand stay the same

- Proved: each liquid's cells and droplets always add up to what the bottle was sealed with, and
  nothing that you do alters that amount. The totals that are handed to the page equal it.
- Proved: every droplet is handed to the page as its own liquid, and the figures for droplets count
  just those.
- Proved: no cell holds less than nothing, no droplet is empty, and no solid cell holds any liquid.
  Moving sand or liquid from cell to cell never changes the number of solid cells.
- Only tested: that the water's drawn edge follows the cells, and that droplets stay inside the
  glass and above the sand. So are that the beach and castles keep the same amount of sand, and
  that the solid cells follow their shape. Pictures of a shaken sea and of the opening surf are
  compared with their droplets, apart from any that are near the glass or the beach, or overlapped.

### Waves steepen, curl and break into droplets, which slowly rejoin their own side

- Proved: a drifting droplet never melts in its first third of a second, and then only into a cell
  that's mostly its own liquid, unless it's water that's over 12.5 seconds old. All its units go
  into that cell. Nothing proves that a drifting droplet ever rejoins.
- Only tested: that the cradle's wave is gentle in deep water, and is taller and steeper on the
  slope than it would be with no sand. So are that waves run up the beach, that sliding layers curl,
  that droplets form and find their way back, that a level sea sheds none, and counting their age.

### Stranded water

Water that's cut off from the sea goes one of these ways, all of which are only tested.

- **A droplet** that's over 12.5 seconds old melts where it touches the sand, and so may start a
  pool. Some can lie there, or melt and form again, until the sea settles.
- **A puddle** that covers nine columns or fewer, which is a castle's width, soaks back to the open
  water within a second or two, if it's in a hollow or within four columns of a castle. So do
  droplets that melt there. That lets the birds get to the waves.
- **A wider pool** stays, and may stop the birds. So does water that's within nine columns of such a
  pool or of the sea.
- **A lagoon** that lies against the base and below the sea's level, as the Island's does, stays
  however small it is.

Nothing drains while the sea is settling or settled. Each pool then keeps its own water, up to a
cell below the solid top of what holds it in, and a dry hollow stays dry unless the water beside it
spills over. The solid cells stop short of the sand's drawn top, so to keep a hollow dry **a dune
must be drawn four cells above the sea**, or five while castles stand. Three is usually enough.
Behind a lower dune, the hollow may gather droplets, and then fills as the sea settles.

### The sea settles

When the sea settles, the bottle comes level and the water lies flat under the oil, with no droplets
or foam, though its glitter stays. The liquids' physics is set aside, and droplets melt wherever
they are. No sand moves, no castle wears, and the birds carry on. It settles in two ways:

- **Calm** takes under two seconds. A press is ignored while the bottle is held or sand is being
  shaped by hand, and a second press doesn't start the two seconds again.
- **A bottle that's left still** lets its waves die away slowly. Two minutes after the last thing
  was done to it, it comes to rest over 20 seconds. Calm hurries that.

If a ready-made beach is sliding into place, those times count from when it stops, though Calm
spares the castles from wear at once.

Tipping, shaking, shaping, building a castle, or choosing a beach or a rocking cradle sets the sea
going again, even partway, and starts the two minutes afresh. A castle that's refused doesn't, and
nor does choosing Still. A small puddle may then bead up into droplets again. After a calm the
cradle starts by dipping the beach, as it does in a new bottle.

- Proved: a press of Calm itself changes no liquid, sand, castle or bird, and a second one doesn't
  start the calming again. That calm begins only at a press, and never ends just because time
  passes. Holding the bottle, shaping the sand or a rocking cradle ends it. While it lasts, no
  standing castle loses sand or counts a wave.
- Proved, while that calm lasts and no beach is sliding: all the sand and every castle stay as they
  are, and after a second and a quarter no unit of either liquid moves again.
- Proved: unless you press Calm, the settling doesn't begin in the first two minutes. After two and
  a half, neither liquid has a droplet, no liquid or sand moves, and no castle loses sand or counts
  a wave. That's on any beach, whatever was done before. Every step with no hand on the bottle, a
  still cradle and no sliding beach counts toward that time. That each droplet has an open cell to
  melt into is checked on every call.
- Only tested: that the sea is then flat and has no foam, that two seconds of Calm leave no
  droplets, and that the bottle comes level. So are that a shake, a castle or a beach ends the calm,
  when a press is ignored, how the cradle starts again, that a sliding beach stops, that the record
  of waves stays as it is, and that waves die away slowly.

### When a bird runs

Each bird decides when to run from the fronts that it can see. Ahead of a steady wave, it runs in
short dashes.

- Proved: the survey that the birds go by is always of the water and sand that are in the bottle
  now. It marks just the covered columns, and each crest is the top of that column's highest water,
  or of its sand if there's no water from the surface up. A castle counts as sand.
- Proved: an eye sees covered sand on either side just when that's within 60 columns, and no sand in
  between rises above the straight line from the eye to the water's crest.
- Proved, of every bird at each step:
  - Its front on each side is the nearest water that it can see there, and it has none on a side
    where it sees none.
  - It runs or flies whenever a front is within its alarm distance for that front, and it flies if
    both are. That distance is always more than three columns. Given the front's speed and how tired
    the bird is, it's the same whatever the bird sees on the other side.
  - It runs only from such a front, with its back to it, and gets further from it.
  - It flies if water covers the place where it stood as it looked. Only that or an alarm makes it
    take off, unless it's hungry and has nowhere to feed short of the water that it has met.
- Proved, of one bird: if it's standing and takes alarm on just one side, it runs and doesn't fly.
  For that it needs dry sand under it and for three columns behind, and to be clear of the beach's
  ends. It also mustn't have turned to run toward that side in the last quarter of a second.
- Proved, of one bird: it runs or flies just when it would with no other bird about, and moves just
  as it would then.
- Proved, of one bird: it doesn't turn again within a quarter of a second, except once to run, and
  no flight is shorter than that. This doesn't stop it turning to and fro for good, a little slower.
- Only tested: how the alarm distance follows a bird's temper and the wave's speed, the height of
  its eye, how it judges that speed, and how it flies and lands. So are that the survey agrees with
  the water's drawn edge, and how a bird, its flags and its lines of sight are drawn.

When there's nothing better, birds make do with a small island. The narrowest that they'll use has
11 dry columns, or 10 against the base. They take one of under 19 only if there's no roomier sand or
they're hungry, after up to 12 seconds in the air. They then put up with calm water five columns
off, until they have room to spare again. Water that a bird judges to be coming at more than 6
columns a second is a wave, and alarms it as it would on any beach. All of this is only tested.

### When a bird feeds

A bird feeds only where its own column and the three to each side are uncovered sand, with no castle
or bare glass among them, and never less than four columns from another that's feeding. Glass counts
as bare under less than 0.7 of a cell of sand, and a bird only paces about on it.

One that would stop under four columns from another steps aside, if there's clearer sand that's dry
and wouldn't alarm it. It doesn't step toward a wave that's about to, or over a castle that it's
resting from. Birds pass each other on the move, and where there's no room they crowd and take turns
to feed.

Beside a calm sea, every bird feeds in every minute, if the dry sand that it can reach has room. It
remembers for 15 seconds the nearest water that it has met on each side, unless it watches that go,
and doesn't step aside or scout so far as to be alarmed by it. One that goes 12 seconds with no
feeding and no wave is **hungry**. It then remembers for as long as it takes, puts up with water
five columns off, and walks to the nearest sand where it can feed. Its neighbors let it have its
turn. If water cuts it off from all such sand, it flies to the nearest that has five dry columns on
each side.

- Proved: no bird feeds anywhere but where the first paragraph allows.
- Proved: a bird catches a morsel only while it's feeding, and no morsel is ever taken from under
  the water. Of one bird, it's proved that each comes from an uncovered column within three of its
  own.
- Only tested: the rounding of a place to its column, row and tenths of a cell, and the shape of the
  glass, which these claims share with the code. So are that a bill is never over drawn water while
  it feeds, and everything about stepping aside, memory and hunger. Nothing proves that a bird ever
  feeds.

### Birds come back over castles

A castle hides water as a dune does, and birds hop over it at full speed. A bird that's behind
castles dashes over them all if it has seen a wave on that side in the last ten seconds. If it has
seen none on either side, it goes to water that it can see, or where the sand falls away beyond
them. Its caption says **scouting** until it has seen the water going out, and then **chasing**. It
makes for the sand past the last castle, and the bold go further, which leaves the nearest for the
timid. One with another at its heels sprints, so that they string out. Water that a castle has
always hidden from it has no say in where it walks, though a bird in the air still knows where
there's dry sand to land on.

One that finds the far side too near the water watches from the top for about four seconds, or
longer while a wave is close, and turns back. It leaves sooner if it's alarmed or crowded. It tries
again when it sees water going out, or after a second if it has lately seen a wave. Otherwise it
rests for 16 to 20 seconds, and would sooner be crowded than climb again. So a bird may miss the
first few waves after a calm. All of this is only tested.

### A castle is built only where it fits, and is solid

It's 9 columns wide, and its flat top is 6 cells above the highest sand under it. Its sand comes
from the rest of the beach. A press is refused for the first of these that applies: three castles
are standing; water covers one of its columns; one is bare glass, off the beach or under another
castle; its top would be above height 47. A column that's been worn right away is ordinary beach
again.

- Proved: a refused press changes nothing in the bottle, and no more than three castles stand. A
  press is refused if any of its nine columns is covered, off the beach or under another castle.
- Proved: no cell that a castle reaches into holds any liquid, no droplet's center is inside one,
  and no bird's feet are, to the nearest tenth of a cell.
- Only tested: that a castle which fits is built, its place and shape, the refusals for glass and
  height, and which reason is given. So are that it holds waves back, and the working out of its top
  from its sand, which those claims share with the code.

### A castle loses sand only to moving water, unless you level it

Water is **touching** a castle if a cell that's at least half water is right on top of one of its
columns, or against a wall, from the beach's surface up. It's **moving** if the current in that cell
is over 3 cells a second. Droplets don't count, but a fast enough puddle in a still bottle does,
until the sea settles. Each such cell takes sand in proportion to the square of its speed, from the
columns on its side, and that sand lands within about 24 columns. With a quarter or less left, the
castle slumps into a mound. In Surf, one at column 170 lasts about 75 seconds.

A wave counts when moving water touches it after a second or more with none. A caption's percentage
is rounded up, but it says 100 only for a castle that's whole.

Shaping in a castle's columns levels it, and a ready-made beach levels them all. Sand that moves
elsewhere leaves it riding on what's under it, so its top may lean, unless that lifts it above 47,
which levels it too. The lighthouse and the grass go by the ordinary sand alone, and stand behind
any castle.

- Proved: no column of a castle ever gains sand, and building one takes none from the others.
- Proved, at each step: a castle that's still standing has lost sand only if moving water was
  touching it. None falls without that either, unless sand is being shaped or is sliding to a chosen
  beach.
- Only tested: the current's speed in a cell, that moving water does wear a castle, by how much and
  where, when it falls, and the count of waves. So are where the lost sand lands, that it's no
  steeper than a dune, that the surf moves no other sand, and which castles shaping levels.

## Limits

These are meant to be as they are.

- A castle at the water's edge may leave the birds little wet sand to feed on.
- On cramped sand, a bird may go without its turn.
- Birds behind a dune needn't look for a sea that they can't see.
- A sliding beach may level a castle, even after Calm.
- Calm slows with the surf on a very slow device. So does the coming to rest, which can take over
  three minutes below 24 frames a second.

## The code

It's all in site/src. Every group but the last has no vars or views, and runs as Wasm. Start with
`World.step` in world.stet, `Bird.advance` in bird.stet, or `advance` in state.stet.

| Part | Files |
|-|-|
| The counts | `liquid` and `sea` make every move of every unit, in the cells of `grid`. The physics only proposes them. |
| The physics | `current` is the flow, `boundary` carries the liquids with it, `spray` makes the droplets, and `puddles` drains what's cut off. `beach`, `glass` and `motion` are the sand, the bottle and its rocking. |
| Calm and rest | `calm` says when the sea settles and how fast, `pools` finds where the water would lie, and `settling` moves it there. |
| The castles | `castle` is one of them, and `beach` carries them. `plot` says where one fits, and `wash` finds the water that wears it. |
| The birds | `shore` is what can be seen, `bird` decides, `spacing` finds it room, and `flock` feeds them. bird/ has a file for each of a bird's concerns, and `bird/rules` has the words that its claims use. |
| One frame | `world` steps it all, as often as `pace` says, and gives a `scene`, with help from `water_edge`, `light` and `foam`. |
| The page | `app` lays it out, with `controls`, `readout`, `about` and `skyline`. `state` has what a person can do, with `keys`, `grip`, `cursor` and `building`. `stage` has the frame loop, `camera` and `viewpoint` frame the picture, paint/ draws it, and `hush` makes the sound. |

A file's tests lie beside it. Those of the whole bottle are in world/, by subject, and the helpers
that several files share are in helpers/. The surf is chaotic, and the tests in world/,
readout.tests and paint/picture.tests look at particular moments of it. After retuning the physics
or the birds, those moments may have to be chosen again.

The liquids share one current, as liquids of nearly equal weight do, and have no surface tension. A
fixed unevenness along the bottle gives curls somewhere to start. Foam is only decoration. Below 30
frames a second, the surf slows down.

It uses Stet's look, icons, dialog and shortcuts. It leaves extra/zoomable and extra/gestures, which
turn a drag into a pan, because here a drag tips the bottle and the close-up steers itself. It
leaves extra/data_table because the birds and the castles are rows of captions, with nothing to sort
or filter.
