# Reviews

## 2027-01-09, at 8ca2017

I tried the page in Chromium: Calm, castles left for up to ten minutes, keys behind About, random
clicks, four screen sizes and slow frame rates. I also drove `World` through about 1,200 made-up
sessions of beaches, shaping, castles, tipping, shaking, Still and Calm.

Nothing panicked or hung. In 30 rough sessions that were checked at every frame, the counts of oil,
water and sand held, no liquid was inside a castle, and no bird fed under water or too near another.
Calm cleared the droplets and foam in all 160 sessions that looked for them, and brought back the
calm Strand from 60 different moments of Surf, Storm and Shake.

The surf is chaotic, so the inputs below are exact. Unless one says otherwise, it's a page test that
begins with `tab = open_calm()`, `tab.resize(500, 400)` and `build_castles(tab, [column])`, and
then clicks and waits.

### Bugs, worst first

**1. A castle goes on wearing away, and counting waves, in a still bottle.**

- Input: build at 170, choose Surf, wait 35 seconds, choose Still, and touch nothing.
- Right answer: once the sea has died down, the caption and the record stop changing. README.md says
  that a castle loses sand only to moving water and that droplets don't count, and the castles'
  ticket says that still water and loose droplets don't wear one.
- What it did: with the sea flat and some 17 columns off, and only a few beads of water at the
  castle's foot, it met a "wave" about every 14 seconds. "Most waves met by a castle" rose with it.

  | Minutes after Still | 2 | 4 | 6 | 8 | 10 |
  |-|-|-|-|-|-|
  | Sand left | 45% | 43% | 41% | 39% | 38% |
  | Waves | 21 | 31 | 39 | 48 | 55 |

  A castle at 165 with 20 seconds of Surf went from 12 waves to 30 between minutes 2 and 6. That's
  two of the nine such runs that I made on the page.

**2. Birds get stuck at a castle beside a calm sea, and never feed again.**

- Input A: build at 158, choose Surf, wait 23 seconds, press Calm, and wait 20 seconds.
- Input B: build at 175, choose Storm, wait 17 seconds, press Calm, and wait 20 seconds.
- Right answer: every bird settles and feeds, since there's plenty of free, dry sand. README.md says
  that the birds carry on after Calm, that each still gets to feed, and that one which turns back
  from a castle rests for 16 to 20 seconds. The castles' ticket says that a castle never traps one.
- What it did, A: Pip paced to and fro at the castle's seaward foot. Its caption said "strolling" at
  every one of 720 looks over three minutes, while the others fed for three quarters of the time.
- What it did, B: Wick and Moth stood inside each other on the castle's edge, flicking between
  "watching", "strolling" and "running". Neither fed in two minutes.
- In `World` both lasted the ten minutes that I watched, and in B each of the two birds turned
  around over three times a second. At 158, every half second of Surf from 19.5 to 25.5 left a bird
  unfed. So did 27 of 600 random sessions with one or two castles on a ready-made beach, followed by
  Calm. It also happens after Still alone.

**3. Droplets that are left by a castle, or by its mound, never rejoin the water.**

- Input: build at 160, choose Surf, wait 15 seconds, and choose Still.
- Right answer: "none in droplets" before long. SPEC.md has droplets slowly rejoin their own side,
  and README.md says that stranded water melts into a pool after 12.5 seconds.
- What it did: the page showed 43,385 units in 9 droplets after two minutes, and 42,975 in 9 after
  six. Eight of the nine runs in bug 1 still had droplets after six minutes. With a castle at 165
  and 6 seconds of Storm, the castle fell and 4 droplets were left for as long. Calm clears them.

**4. On cramped sand with no castle, one bird never gets its turn to feed.**

- Input, seen in `World` only: `choose_beach(:sandbar)`, 600 steps, 360 steps with the finger at
  (146, 42), `calm_down()`, and 22 seconds. Columns 129 to 164 and 190 to 205 are then dry.
- Right answer: README.md says that where there's no room, birds crowd and take turns to feed.
- What it did: Wick stayed at column 198 and didn't feed in ten minutes, while each of the others
  fed for over 40% of the time. My one try at the same steps on the page had all five feeding.

### For the owner to decide

- **Should Calm save a castle from a sliding beach?** Choose Bank, at once build at 176, and press
  Q. The castle is at 100% after the press, and is gone five seconds later, as the beach lifts it
  above height 47. The ticket says both that the beach finishes and that castles stay as they are.
- **Should Calm keep to two seconds on a very slow device?** It slows with the surf. The Strand
  looked calm within two seconds at 15 frames a second, and took 2.2 at 10.

## 2027-01-09, at 38f5d61

The last review stayed mostly in a still bottle, so this one looked at castles in minutes of surf,
at hollows and dunes that are shaped by hand, and at the pointer. I didn't try its bugs again.

I drove `World` through about 160 runs of Lapping or Surf, on all four beaches and with up to three
castles, then 260 hand-shaped beaches followed by Calm, and 170 rough sessions. Nothing panicked or
hung. In the rough sessions the sand kept its area, and nothing stood above height 47. The sea
settled after 25 minutes of Storm, and after a minute of shaking.

On the page in Chromium, I found nothing wrong with a drag that's let go off the picture or behind
About, building and shaping by touch in the close-up, a tab that's hidden during a press, a calm
that's cut short, or 144 frames a second. None of nine screens from 320 to 2,560 pixels wide
scrolled sideways.

Each input below is a page test that begins with `tab = open_calm()` and `tab.resize(500, 400)`, and
builds with `build_castles`. "The chasing ticket" is TICKET.md at 22d046a.

### Bugs, worst first

**1. A puddle behind a castle cuts the whole flock off from the surf.**

- Input: build at 152 and 161, choose Surf, and touch nothing.
- Right answer: the birds come back over the castle, chase the waves and eat. SPEC.md has them chase
  each retreating wave, README.md says that they come back over a castle to do so, and the chasing
  ticket says that a castle is never meant to trap one.
- What it did: the first castle fell, and a puddle about three columns wide was left behind the
  second. All five birds ended up inland of it, pecking at dry sand or dashing at the puddle, while
  the surf went on. They caught nothing in the last 204 seconds that I watched.

  | Seconds of Surf | 68 | 136 | 204 | 272 | 340 | 408 |
  |-|-|-|-|-|-|-|
  | The flock's morsels | 25 | 49 | 50 | 50 | 50 | 50 |
  | Waves that the second castle has met | 8 | 21 | 30 | 39 | 49 | 59 |

  It doesn't pass, since the castle stays at 54%. The captions still say "chasing" now and then, but
  in `World` no bird went seaward of column 174 after 136 seconds. With no castle, the flock catches
  60 or more in each 68 seconds.
- How often: in `World` I built at each column from 152 to 157, with a second castle 9, 11 or 13
  further on. In 7 of those 18, no bird caught anything from 204 to 272 seconds. It didn't happen in
  ten runs with one castle on the Strand.

**2. One castle at the water's edge leaves the flock almost nothing to eat.**

- Input: choose Sandbar, wait 34 seconds, build at 162, choose Surf, and wait 204 seconds.
- Right answer: the chasing ticket says that the birds feed on the sand that a wave has left, that
  the timid ones get something too, and that "this goes for any beach". On the Strand it asks for at
  least 30 morsels in 68 seconds, and one for every bird.
- What it did: some bird was "chasing" in all 30 rockings, but Pip caught 6 morsels, and the other
  four caught none. Nobody caught any in the last 68 seconds. With no castle, the flock caught 146.
- In `World`, 204 seconds of Lapping gave no morsel at all with a castle at 161 on the Sandbar (79
  with no castle), and 2 with one at 146 on the Bank (91 with none).

**3. A still sea leaks through a low dune, and the count of droplets climbs for minutes.**

- Input: choose Shape sand, and `point_at_cell(tab, 172.0, 25.0)`. Fourteen times, press for 100 ms
  and wait 3 seconds. Then touch nothing. That leaves a dry hollow, behind a dune that's drawn about
  two cells above the sea. There's no castle, and the cradle is never started.
- Right answer: "none in droplets" before long, and the hollow stays dry. README.md says that a
  level sea sheds no droplets, and SPEC.md that droplets rejoin their own side.
- What it did: the sea lay flat, and no water was drawn on the dune, but the droplets went up.

  | Minutes | 1 | 2 | 3 | 4 | 5 | 6 |
  |-|-|-|-|-|-|-|
  | Water droplets | 20 | 34 | 48 | 59 | 73 | 84 |

  The 84 held 303,776 units, which is 30 cells of water. They lay on top of each other in the
  hollow, so that even the close-up showed only two or three beads.
- How often: five of ten such hollows had droplets for minutes in `World`. In two of them the beads
  had become a pool, 13 columns wide or more, by the sixth minute.

### For the owner to decide

- **Should Calm flood a dry hollow through a dune that's above the sea?** After the six minutes of
  bug 3, press Calm. The hollow fills to the sea's level, about three cells deep, though the dune is
  still drawn two cells higher. With a castle at 169 in the hollow, the water comes up against its
  wall. README.md allows it, since a pool is held only to a cell below the "solid top", but nobody
  can see where that is.
- **Should birds behind a dune ever go and look for the sea?** Hold Shape sand at (150, 47) for two
  seconds, wait 20, and choose Surf. In 204 seconds Pip and Skiff caught 145 morsels. Dot, Wick and
  Moth caught none, and in `World` the birds behind that dune didn't move from their columns. It's
  what the chasing ticket complains of with a castle, but that ticket also says that with no castle
  the birds stay as they are.
