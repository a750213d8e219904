# Reviews

## 2027-01-09, at 8ca2017

I tried the page in Chromium: Calm, castles left for up to ten minutes, keys behind About, random
clicks, four screen sizes and slow frame rates. I also drove `World` through about 1,200 made-up
sessions of beaches, shaping, castles, tipping, shaking, Still and Calm.

Nothing panicked or hung. In 30 rough sessions that were checked at every frame, the counts of oil,
water and sand held, no liquid was inside a castle, and no bird fed under water or too near another.
Calm cleared the droplets and foam in all 160 sessions that looked for them, and brought back the
calm Strand from 60 different moments of Surf, Storm and Shake.

The surf is chaotic, so the inputs below are exact. Unless one says otherwise, it's a page test that
begins with `tab = open_calm()`, `tab.resize(500, 400)` and `build_castles(tab, [column])`, and
then clicks and waits.

### Bugs, worst first

**1. A castle goes on wearing away, and counting waves, in a still bottle.**

- Input: build at 170, choose Surf, wait 35 seconds, choose Still, and touch nothing.
- Right answer: once the sea has died down, the caption and the record stop changing. README.md says
  that a castle loses sand only to moving water and that droplets don't count, and the castles'
  ticket says that still water and loose droplets don't wear one.
- What it did: with the sea flat and some 17 columns off, and only a few beads of water at the
  castle's foot, it met a "wave" about every 14 seconds. "Most waves met by a castle" rose with it.

  | Minutes after Still | 2 | 4 | 6 | 8 | 10 |
  |-|-|-|-|-|-|
  | Sand left | 45% | 43% | 41% | 39% | 38% |
  | Waves | 21 | 31 | 39 | 48 | 55 |

  A castle at 165 with 20 seconds of Surf went from 12 waves to 30 between minutes 2 and 6. That's
  two of the nine such runs that I made on the page.

**2. Birds get stuck at a castle beside a calm sea, and never feed again.**

- Input A: build at 158, choose Surf, wait 23 seconds, press Calm, and wait 20 seconds.
- Input B: build at 175, choose Storm, wait 17 seconds, press Calm, and wait 20 seconds.
- Right answer: every bird settles and feeds, since there's plenty of free, dry sand. README.md says
  that the birds carry on after Calm, that each still gets to feed, and that one which turns back
  from a castle rests for 16 to 20 seconds. The castles' ticket says that a castle never traps one.
- What it did, A: Pip paced to and fro at the castle's seaward foot. Its caption said "strolling" at
  every one of 720 looks over three minutes, while the others fed for three quarters of the time.
- What it did, B: Wick and Moth stood inside each other on the castle's edge, flicking between
  "watching", "strolling" and "running". Neither fed in two minutes.
- In `World` both lasted the ten minutes that I watched, and in B each of the two birds turned
  around over three times a second. At 158, every half second of Surf from 19.5 to 25.5 left a bird
  unfed. So did 27 of 600 random sessions with one or two castles on a ready-made beach, followed by
  Calm. It also happens after Still alone.

**3. Droplets that are left by a castle, or by its mound, never rejoin the water.**

- Input: build at 160, choose Surf, wait 15 seconds, and choose Still.
- Right answer: "none in droplets" before long. SPEC.md has droplets slowly rejoin their own side,
  and README.md says that stranded water melts into a pool after 12.5 seconds.
- What it did: the page showed 43,385 units in 9 droplets after two minutes, and 42,975 in 9 after
  six. Eight of the nine runs in bug 1 still had droplets after six minutes. With a castle at 165
  and 6 seconds of Storm, the castle fell and 4 droplets were left for as long. Calm clears them.

**4. On cramped sand with no castle, one bird never gets its turn to feed.**

- Input, seen in `World` only: `choose_beach(:sandbar)`, 600 steps, 360 steps with the finger at
  (146, 42), `calm_down()`, and 22 seconds. Columns 129 to 164 and 190 to 205 are then dry.
- Right answer: README.md says that where there's no room, birds crowd and take turns to feed.
- What it did: Wick stayed at column 198 and didn't feed in ten minutes, while each of the others
  fed for over 40% of the time. My one try at the same steps on the page had all five feeding.

### For the owner to decide

- **Should Calm save a castle from a sliding beach?** Choose Bank, at once build at 176, and press
  Q. The castle is at 100% after the press, and is gone five seconds later, as the beach lifts it
  above height 47. The ticket says both that the beach finishes and that castles stay as they are.
- **Should Calm keep to two seconds on a very slow device?** It slows with the surf. The Strand
  looked calm within two seconds at 15 frames a second, and took 2.2 at 10.
