# Surf in a Bottle

A sealed bottle of blue water and clear oil rocks on a city windowsill. Slow breakers climb a tiny
beach inside it, curl over and burst into droplets, and five sandpipers chase each wave out and run
from the next. Build a sandcastle, and see how long it lasts. The waves come from a small fluid
simulation, drawn on a 2D canvas.

    stet run --watch    # serves it at http://127.0.0.1:8080
    stet test           # the page tests need Chromium
    stet release        # writes the site to site/dist

It's written in Stet, whose pages are experimental. It has been tried only in Chromium.

## How to use it

- **Tip** it by dragging either end up or down, or by holding ← or →. Drag sideways to jostle it, or
  press **Shake**. When you let go, the **cradle** rocks it, from Still to Storm. Only a pointer
  can jostle it or hold it at part of a tilt. The keyboard needs no jostle, since it has Shake.
- **Calm**, or Q, sets the cradle to Still, ends any shake, and settles the sea within two seconds.
  Choosing Still by itself lets the waves die away slowly, and the bottle is at rest within three
  minutes.
- **Shape sand** draws the sand toward your pointer. With this tool ← and → move a trowel instead,
  and ↑ and ↓ heap or dig where it stands. There are also four ready-made beaches.
- **Build castle** turns out a sandcastle where you press. An outline shows whether it would fit,
  and if it's refused, the hint says why. With this tool ← and → move the outline, and ↑ builds.
- **Close-up** follows the birds. An upright screen has a second picture, which shows the birds, or
  the whole bottle while Close-up is on. **What birds see** draws a line of sight to each front that
  a bird sees, and a flag where that water would make it run. **About** lists the keys.

Sound is off until you ask for it. If your device asks for less motion, the cradle starts still.
Anything that you do to the bottle ends a pause, but a castle that's refused doesn't, and nor does a
press of Calm that's ignored. Nothing is saved, so a reload gives a new bottle.

## The rules

The bottle moves on in steps, 120 to a second, and hands the page a scene to draw for each frame.
The proofs are about those steps and scenes, and they all share these gaps:

- It's only tested that your presses reach the bottle, that steps keep time with the clock, and that
  the page prints and paints what it's handed.
- It isn't proved that a step ends or that it never panics. Some indexes and sums are checked at run
  time.
- Where a rule is proved "of one bird", it's only tested that the flock moves each bird by it.

REVIEWS.md has what past reviews found. Each point there has since been mended, or is under Limits.

**Oil and water each keep their exact count of units, including the droplets.**

- Proved: each liquid's cells and droplets always add up to what the bottle was sealed with, and
  nothing that you do alters that amount. The totals that are handed to the page equal it.
- Proved: every droplet is handed to the page as its own liquid, and the figures for droplets count
  just those.
- Proved: no cell holds less than nothing, no droplet is empty, and no solid cell holds any liquid.
- Only tested: that the page prints those totals, that the water's outline follows the cells, and
  that droplets stay inside the glass and above the sand. One picture of a shaken sea is compared
  with its outline. That and one of the opening surf are compared with their droplets, of both
  liquids and every size, apart from any that are near the glass or the beach, or that something
  else overlaps.

**Each bird decides when to run from the wave front that it can see.**

- Proved: an eye sees covered sand on either side just when that's within 60 columns, and no sand in
  between rises above the straight line from the eye to the water's crest.
- Proved, of every bird at each step:
  - Its front on each side is the nearest water that it can see there, and it has none on a side
    where it sees none.
  - It runs or flies whenever a front is within its alarm distance for that front, and it flies if
    both are. That distance is always more than the bird's reach. Given the front's speed and how
    tired the bird is, it's the same whatever the bird sees on the other side.
  - It runs only from such a front, with its back to it, and gets further from it.
  - It flies if water covers the place where it stood as it looked. Only that or an alarm makes it
    take off, unless it's hungry and has nowhere to feed short of the water that it has met.
- Proved, of one bird: if it's standing and takes alarm on just one side, it runs and doesn't fly.
  For that it needs dry sand under it and for three columns behind, and to be clear of the beach's
  ends. It also mustn't have turned to run toward that side in the last quarter of a second.
- Proved, of one bird: it doesn't turn again within a quarter of a second, except once to run, and
  no flight is shorter than that. This doesn't stop it turning to and fro for good, a little slower.
- Only tested: how the alarm distance follows a bird's temper and the wave's speed, the height of
  its eye, how it judges that speed, and how it flies and lands. So are the way that it's drawn
  facing, and its flags and the ends of its lines of sight.

Ahead of a steady wave, a bird runs in short dashes.

**When there's nothing better, birds settle on a small island.**

The narrowest that they'll use has 11 dry columns, or 10 against the base. They take one of under 19
only if there's no roomier sand or they're hungry, after up to 12 seconds in the air. They then put
up with calm water five columns off, until they have room to spare again. Water that a bird judges
to be coming at more than 6 columns a second is a wave, and alarms it as it would on any beach.
Slower water counts as calm, so a cramped bird lets that creep closer than a bird with room would.
All of this is only tested.

**A bird feeds only on uncovered sand.**

Sand counts as covered when at least half of the liquid is water in any of the six cells from its
surface up, which are those that a bird stands in. A loose droplet doesn't cover it, and nor does
the last film of a wave as it drains through the sand, so birds feed among falling spray. A lip
that's more than six cells above dry sand isn't a front until it comes lower. Where there's less
than 0.7 of a cell of sand, the glass counts as bare, and a bird only paces about on it.

- Proved: the survey that the birds go by is always of the water and sand that are in the bottle
  now. It marks just the covered columns, and each crest is the top of that column's highest water,
  or of its sand if there's no water from the surface up.
- Proved: whenever a bird is feeding, its column and the three to each side are uncovered, and none
  of them is bare glass.
- Proved: a bird catches a morsel only while it's feeding, and no morsel is ever taken from under
  the water.
- Proved, of one bird: it takes each morsel from an uncovered column within three of its own.
- Only tested: the rounding of a place to its column, row and tenths of a cell, and the shape of the
  glass, which these claims share with the code. So are that the survey agrees with the water's
  outline, that a bill is never over drawn water while it feeds, and that the birds do chase and
  eat.

**Birds keep apart.**

One that would stop under four columns from another steps aside, if there's clearer sand that's dry
and wouldn't alarm it. It doesn't step toward a wave that's about to, or over a castle that it's
resting from. Birds pass each other on the move, and where there's no room they crowd and take turns
to feed.

- Proved: no two birds in a scene are feeding less than four columns apart.
- Proved, of one bird: it runs or flies just when it would with no other bird about, and moves just
  as it would then.
- Only tested: that they do step apart, and that each still gets to feed.

**Beside a calm sea, every bird feeds in every minute, if the dry sand that it can reach has room.**

In a calm, a bird remembers for 15 seconds the nearest water that it has met on each side, unless it
watches that go. It doesn't step aside or scout so far as to be alarmed by it. One that goes 12
seconds with no feeding and no wave is **hungry**. It then remembers for as long as it takes, puts
up with water five columns off, and walks to the nearest sand where it can feed. Its neighbors let
it have its turn. If water cuts it off from all such sand, it flies to the nearest that has five dry
columns on each side.

- Only tested: all of this, after real surf and with made-up pools behind up to three castles.
  Nothing proves that a bird ever feeds.

**Waves steepen on the slope, curl, and break into droplets that slowly rejoin their own side.**

Old water may pool in a hollow, away from the sea: a droplet of it that's over 12.5 seconds old
melts where it touches the sand.

- Proved: a drifting droplet never melts in its first third of a second, and then only into a cell
  that's mostly its own liquid. The one exception is water that's over 12.5 seconds old. All its
  units go into that cell. Counting its age is only tested. Calm, and a bottle that's coming to
  rest, melt droplets wherever they are, and they don't drift meanwhile.
- Nothing proves that a drifting droplet ever rejoins. Some can lie on the sand until the bottle
  comes to rest, or you press Calm.
- Only tested: that the cradle's wave is gentle in deep water and steep on the slope, and that a
  wave is taller and steeper there than the same wave with no sand. So are that waves run up the
  beach, that sliding layers curl, that droplets form and do find their way back, that a level sea
  sheds none, and that old water makes a pool only when it's lying on the sand.

**Cut-off water that's no wider than a castle drains away, and lets the birds get to the waves.**

Water that covers nine columns or fewer soaks through the sand and back to the open water, within a
second or two, if it's in a hollow or within four columns of a castle. A wider pool stays, and may
stop the birds. Water that's within nine columns of one, or of the sea, stays too. A lagoon that
lies against the base and below the sea's level, as the Island's does, stays however small it is.
Droplets that melt where a puddle would drain soak away too, a little at a time. Nothing drains
while the sea is settling or settled.

- Only tested: all of this, and that the birds then chase and eat. The rule above about the counts
  holds throughout.

**A castle is built only where it fits.**

It's 9 columns wide, and its flat top is 6 cells above the highest sand under it. Its sand comes
from the rest of the beach. A press is refused for the first of these that applies: three castles
are standing; water covers one of its columns; one is bare glass, off the beach or under another
castle; its top would be above height 47. A column that's been worn right away is ordinary beach
again, for building, shaping and feeding.

- Proved: a refused press changes nothing in the bottle, and no more than three castles stand. A
  press is refused if any of its nine columns is covered, off the beach or under another castle.
- Only tested: that a castle which fits is built, that it stands on those nine columns, and its
  shape. So are the refusals for glass and height, and which reason is given.

**A castle is solid.**

It hides water as a dune does, since the birds' survey counts it as sand. Birds hop over it.

- Proved: no cell that a castle reaches into holds any liquid, and no droplet's center is inside
  one.
- Proved: no bird's feet are inside one, to the nearest tenth of a cell, and no bird feeds with a
  castle in its column or the three to each side. The rules above about running hold with castles
  too.
- Only tested: the working out of a castle's top from its sand, which those claims share with the
  code. So are that birds hop at full speed, and that waves are held back.

**Birds come back over a castle to chase the waves.**

A bird that's behind castles dashes over them all if it has seen a wave on that side in the last ten
seconds. If it has seen none on either side, it goes to water that it can see, or where the sand
falls away beyond them. Its caption says **scouting** until it has seen the water going out, and
then **chasing**. It makes for the sand past the last castle, and the bold go further, which leaves
the nearest for the timid. One with another at its heels sprints, so that they string out. Water
that a castle has always hidden from it has no say in where it walks, though a bird in the air still
knows where there's dry sand to land on.

One that finds the far side too near the water watches from the top for about four seconds, or
longer while a wave is close, and turns back to feed behind it. It leaves sooner if it's alarmed or
crowded. It tries again when it sees water going out, or after a second if it has lately seen a
wave. Otherwise it rests for 16 to 20 seconds, and would sooner be crowded than climb again. So a
bird may miss the first few waves after a calm.

- Only tested: all of this, in the real surf and with made-up seas on either side of up to three
  castles. So is that each bird's catch in the surf with no castle is what it has always been.

**A castle never gains sand, and loses it only to moving water, unless you level it.**

Water is **touching** a castle if a cell that's at least half water is right on top of one of its
columns, or against a wall, from the beach's surface up. It's **moving** if the current in that cell
is over 3 cells a second. Droplets don't count. Each such cell takes sand in proportion to the
square of its speed, from the columns on its side, and that sand settles within about 24 columns.
With a quarter or less left, the castle slumps into a mound. In Surf, one at column 170 lasts about
75 seconds.

A wave counts when moving water touches it after a second or more with none. A caption's percentage
is rounded up, but it says 100 only for a castle that's whole.

Shaping in a castle's columns levels it, and a ready-made beach levels them all. Shaping elsewhere
leaves it riding on the sand under it, so its top may lean, unless that lifts it above 47, which
levels it too. The lighthouse and the grass go by the ordinary sand alone, and stand behind any
castle.

- Proved: no column of a castle ever gains sand, and building one takes none from the others.
- Proved, at each step: a castle that's still standing has lost sand only if moving water was
  touching it. None falls without that either, unless sand is being shaped or is sliding to a chosen
  beach.
- Those proofs count any water that's fast enough as moving, even a puddle in a still bottle. So a
  castle can go on wearing under Still until the bottle comes to rest, or you press Calm.
- Only tested: the current's speed in a cell, that moving water does wear a castle unless the sea is
  being calmed, by how much and where, when it falls, and the count of waves. So are where the lost
  sand settles, that it's no steeper than a dune, that the surf moves no other sand, and which
  castles shaping levels.

**Calm settles the sea within two seconds, and it stays calm until you do something to the bottle.**

The bottle comes level, and the sea lies flat and still, water below and oil above, with no droplets
or foam. Its glitter stays, as in a new bottle. Calming moves no sand and wears no castle, and the
birds carry on. If a ready-made beach is sliding into place, the two seconds count from when it
stops. No castle is worn in the meantime, but the beach still levels one that it lifts above 47.

A pool that's cut off by a dune or a castle keeps its own water, up to a cell below the solid top of
what holds it in, and a dry hollow stays dry unless the water beside it spills over.

A press is ignored while the bottle is held or sand is being shaped by hand. A second press doesn't
start the two seconds again. Tipping, shaking, shaping, building a castle, or choosing a beach or a
rocking cradle ends the calm, even partway. A castle that's refused doesn't. After a calm the cradle
starts by dipping the beach, as it does in a new bottle.

While it's calming or calm, the liquids' physics is set aside. If you then touch the bottle, a small
puddle may bead up into droplets again.

- Proved: the press itself changes no liquid, sand, castle or bird, and a second one doesn't start
  the calming again. The rules above about the counts, the castles and the birds hold throughout.
- Proved: this quick calm begins only at a press, and never ends just because time passes. Holding
  the bottle, shaping the sand or a rocking cradle ends it. While it lasts, no standing castle loses
  sand or counts a wave.
- Proved, while a calm lasts and no beach is sliding: all the sand and every castle stay as they
  are, and after a second and a quarter no unit of either liquid moves again.
- Only tested: that by then the sea is flat, with no droplets or foam, and that the bottle comes
  level. On the Strand it's compared with the sea that a still page opens with. So are the pools'
  levels, that a shake, a castle or a beach ends the calm, how the cradle starts again, and when a
  press is ignored.

**A bottle that's left still comes to rest, with no droplets and no wear.**

Two minutes after the last thing was done to it, by when even a storm has died away, the sea settles
as it does for Calm, but over 20 seconds. It then stays so until you do something to the bottle, and
Calm hurries it. If a ready-made beach is sliding, the time counts from when it stops.

To keep a hollow dry, with Calm or without, **a dune must be drawn four cells above the sea**, or
five while castles stand, since the sand's solid cells stop short of its drawn top. Three is usually
enough. Behind a lower dune, the hollow may gather droplets, and then fills as the sea settles.

- Proved: once the bottle has been left alone for two and a half minutes, neither liquid has a
  droplet, no liquid or sand moves, and no castle loses sand or counts a wave. That's on any beach,
  whatever was done before. Every step with no hand on it, a still cradle and no sliding beach
  counts toward that time. That each droplet has an open cell to melt into is checked on every call.
- Proved: unless you press Calm, the settling doesn't begin in the first two minutes.
- Only tested: that a sliding beach stops, that the record of waves stays as it is, that the waves
  die away slowly until then, and the heights of dunes.

**The amount of sand stays the same.** It's proved that moving sand or liquid from cell to cell
never changes the number of solid cells. It's only tested that the beach and the castles that you
see keep their area between them, and that the solid cells follow their shape.

**The controls** are only tested, and how it all looks was judged by eye. The sound is tested only
for playing without an error, and nobody has listened to it.

The surf is chaotic, and the tests in world.tests, readout.tests and paint/picture.tests look at
particular moments of it. After retuning the physics or the birds, those moments may have to be
chosen again.

## Limits

These are meant to be as they are.

- A castle at the water's edge may leave the birds little wet sand to feed on.
- On cramped sand, a bird may go without its turn.
- Birds behind a dune needn't look for a sea that they can't see.
- A sliding beach may level a castle, even after Calm.
- Calm slows with the surf on a very slow device. So does the coming to rest, which can take over
  three minutes below 24 frames a second.

## The code

It's all in site/src. The first five groups have no vars or views, and run as Wasm.

| Part | Files |
|-|-|
| The counts | `liquid` and `sea` make every move of every unit. The physics only proposes them. |
| The physics | `current` is the flow, `boundary` carries the liquids with it, `spray` makes the droplets, and `puddles` drains what's cut off. `beach`, `glass` and `motion` are the sand, the bottle and its rocking. |
| Calm and rest | `calm` says when the sea settles and how fast, `pools` finds where the water would lie at rest, and `settling` moves it there. |
| The castles | `castle` is one of them, and `beach` carries them. `plot` says where one fits, and `wash` finds the water that wears it. |
| The birds | `shore` is what can be seen, `bird` decides, with a file in bird/ for each of its concerns, `spacing` finds it room, and `flock` feeds them. |
| One frame | `world` steps it all, as often as `pace` says, and gives a `scene`, with help from `water_edge`, `light` and `foam`. |
| The page | `state` has what a person can do, with `grip`, `cursor` and `building`, `stage` has the frame loop, and paint/ draws. |

The liquids share one current, as liquids of nearly equal weight do, and have no surface tension. A
fixed unevenness along the bottle gives curls somewhere to start. Foam is only decoration. Below 30
frames a second, the surf slows down.

It uses Stet's look, icons, dialog and shortcuts. It leaves extra/zoomable and extra/gestures, which
turn a drag into a pan, because here a drag tips the bottle and the close-up steers itself. It
leaves extra/data_table because the birds and the castles are rows of captions, with nothing to sort
or filter.
