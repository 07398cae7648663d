# Jelly mould tester

This program tells you whether a jelly will stand, before you make it. You give it a shape and a firmness,
and it simulates turning that jelly out onto a plate, with a small drop and a nudge. It then draws the jelly
from the side and gives a verdict. A run takes a few seconds, and the same setup always gives the same
answer, on any number of threads.

The wobbling is plausible, but it hasn't been compared with a real jelly's. Read [the limits](#limits)
before you trust a close verdict.

## Try a mould
Build the program, and then run it with the name of a mould.

```sh
stet build -o jelly
./jelly dome                       # A dome of table jelly stands.
./jelly tower                      # A tower of it topples.
./jelly tower --firmness 30000     # It stands if it's as firm as a gummy bear.
./jelly cube --firmness 1000       # A barely set cube slumps and tears.
./jelly ring --drop 400 --views 6  # So does a ring that's dropped from 400 mm.
```

The moulds are `dome`, `ring`, `cube`, `tiers`, `tower` and `mushroom`. These are the options that you're
most likely to want, and `./jelly --help` lists them all.

| Option | What it sets | If you leave it out |
|-|-|-|
| `--firmness` | It sets how firm the jelly is, as Young's modulus in pascals. 1000 is barely set, and 30000 is gummy. | It's 5000, a table jelly. |
| `--width`, `--height` | They resize the mould, in mm. | The mould has its usual size. |
| `--drop` | It sets how far the jelly falls to the plate, in mm. | It's 5. |
| `--nudge` | It sets how fast the jelly moves sideways as it falls, in mm a second. | It's 100. |
| `--particles` | The jelly is simulated as about this many small pieces. More show finer detail, and take longer. | It's 20000. |
| `--step` | Time passes in steps of this length, such as `200us`. | It's the longest that's safe. |
| `--steps` | It sets how many steps the run lasts. | It's long enough for most jellies to settle. |
| `--views` | It sets how many side views are drawn. | It's 3. |

The small drop and nudge are there to upset a jelly that's only just balanced. Here's a whole run.

```sh
./jelly tiers --firmness 3000 --views 1
```

```text
Mould: tiers, 140 mm wide and 150 mm tall. Firmness: 3,000 Pa
19,518 particles, 3,071 steps of 580 us

At 1.781 s
                                    .::::::.....
                                   ..::++++++:..
                                   ..:++++++::..
                                .:::++++++++::...
                                .:++ooooooooo++:.
                            ..::++oooOOOOOoooo+:..
                           ..+ooOOO@@@@@@@@@OOoo++:.
                        ....+ooOOO@@@@@@@@@@@@OOoo+..
                       .:ooOO@@@@@@@@@@@@@@@@@@@OOo+::.
                       .+oOO@@@@@@@@@@@@@@@@@@@@@@@OOo+.
                       :+oOO@@@@@@@@@@@@@@@@@@@@@@@OOo+.
=====================================^=======================================

Bounce   ██▆▂▁▂▂▃▂▂▁▁▂▃▂▂▁▁▂▂▂▁▁▁▂▂▂▂▁▁▂▂▂▁▁▁▂▂▂▁▁▁▂▂▂▁▁▁▂▂▂▁▁▁▂▂ 69% to 100%
Sway     ▁▁▁▂▃▅▆███▇▆▅▅▅▄▅▅▆▇▇███▇▇▆▆▅▅▆▆▇▇▇▇█▇▇▇▆▆▆▆▆▆▆▇▇██▇▇▇▆▆ 0% to 17%

Height   73% of the mould's
Lean     11% of the mould's height
Torn     246 of 19,518 particles
First    tear in step 211, at 0.122 s, 6 mm up and 54 mm out
Grid     at most 134 blocks, with exactly the particles' mass in every step
Bits     079460e98f34f4c9

IT CRACKS. It stays up, but it has started to tear.
```

## Try a dessert of your own
Describe the dessert in a file, as it stands once it's turned out. Each line is a layer, starting from the
plate. `--dessert` then takes the place of a mould's name, `--width` and `--height`.

```sh
cat > crown.txt <<END
round 40 160 140 hole 50 firmness 12000
square 40 90 90
round 40 80 0   # a point
END
./jelly --dessert crown.txt --views 0
```

```text
Mould: crown.txt, 160 mm wide and 120 mm tall. Volume: 1,020 ml
Layer 1: 40 mm, 12,000 Pa, 629 ml
Layer 2: 40 mm, 5,000 Pa, 324 ml
Layer 3: 40 mm, 5,000 Pa, 67 ml
20,093 particles, 3,231 steps of 494 us

Bounce   █▇▁▁▇█▃▁▃█▆▂▂▆▇▄▁▄▇▆▃▂▅▆▄▂▄▆▅▃▃▅▆▄▃▄▅▅▃▃▅▅▄▃▄▅▅▄▃▅▅▄▄▄▅▅ 89% to 101%
Sway     ▄▄▅▇█▆▂▁▂▄▄▅▆▆▆▅▃▂▃▄▄▅▅▅▅▄▃▃▃▄▄▅▅▅▅▄▃▃▃▄▄▅▅▅▄▄▄▃▄▄▄▅▅▅▄▄ -5% to 7%

Height   94% of the mould's
Lean     0% of the mould's height
Torn     0 of 20,093 particles
         layer 1: 0 of 12,420
         layer 2: 0 of 6,250
         layer 3: 0 of 1,423
Grid     at most 151 blocks, with exactly the particles' mass in every step
Bits     48f01d1ff6d5fafe

IT STANDS. Serve it proudly.
```

- A layer is `round` or `square`. Then come its height, its width at the bottom and its width at the top,
  in whole millimeters. The width changes evenly between the two, and only the last layer's top may be 0.
  Layers are centered, and squares face as the cube does.
- `hole` and `firmness` may follow, once each, in either order. The hole is the diameter of a round shaft
  through that layer. A layer with no firmness of its own takes `--firmness`.
- A hole has to be narrower than both widths of its layer. Where two layers meet, each has to be wider than
  the other's hole.
- Spaces or tabs separate words, `#` starts a comment, and blank lines are skipped. A line can end with a
  line feed, a carriage return, or a carriage return and a line feed.

If a line is wrong, the program gives its number and says why.

## The verdicts
These run from best to worst. If several fit, you get the one that's furthest down.

| Verdict | What it means |
|-|-|
| `IT STANDS` | It has settled on the plate, and nothing below applies. |
| `IT SAGS` | It stays up, but it has under 88% of its height, or leans by over 15%. |
| `IT CRACKS` | It stays up, but some of it is torn. |
| `IT TIPS OR DROOPS` | An untorn part of an overhang touched the plate in the last quarter of the run. A wide jelly may have fallen on its rim, or a ledge may have drooped. |
| `TOO EARLY TO TELL` | The run was too short, or the jelly was still sinking, leaning further or leaving the plate in its last quarter. Give it more `--steps`. |
| `IT TEARS` | Over 2% of it is torn. |
| `IT SLUMPS` | It has settled at under 70% of its height. |
| `IT SLUMPS AND TEARS` | It has done both of those. |
| `IT TOPPLES` | Its top went below its foot, or further to the side than above it and by over a third of its height. That doesn't count once most of it is torn. |

A jelly that tips that far has toppled, even if it rocks or rolls back and is upright in the last view. There
is one exception to the order. If a jelly came back up, and it also tears or slumps, you're told that
instead. But one that would slump, and was seen toppled in the last quarter of the run, is still said to
topple.

An overhang is any jelly that has nothing of the bottom row directly under it, and is high enough that it
should never rest on the plate. That means that its center starts above the fourth row of particles, and
more than a quarter of the way up. It touches the plate when it's within a cell of it, and a cell is two
rows of particles.

The exit code is 0 for any verdict, and 2 for a setup that can't be run. It's 3 if the run was stopped
because a number overflowed or the step was too long, as in `./jelly --step 2ms`. You then get an
explanation and no verdict.

## Reading the report
The heading repeats the setup. For a dessert, it gives the true volumes to mix, each rounded by itself to
the nearest ml.

In a side view, darker characters have more jelly behind them, and `x` marks jelly that's torn. The line of
`=` is the plate, and `^` is its middle.

| Line | What it tells you |
|-|-|
| `Bounce` | It charts the jelly's height through the run, and then gives the lowest and the highest. |
| `Sway` | It charts how far the top was past the foot, in the direction of the nudge. |
| `Height` | It's how tall the jelly ended up. For one that has settled, that's its average in the last quarter of the run. |
| `Lean` | It's how far the top ended up to the side of the foot, in any direction. For one that has settled, that's the least in the last quarter. |
| `Seen` | It appears if the jelly is said to topple because of an earlier moment, and names that moment. `Height` and `Lean` are then from that moment too. |
| `Torn` | It counts the particles that are torn at the end. A dessert also gets a count for each layer, so you know which to firm up. |
| `First` | It appears if anything is torn, with any verdict, and says when and where the first tear was. That tells you whether the landing or a later lean did it, and which part to change. |
| `Grid` | The particles push on each other through a grid. This says how large that grew, and that no jelly was lost. |
| `Bits` | It's a hash of every particle, for comparing one run with another. |

The jelly's top and foot are its top and bottom tenths. Its height is measured up to that top from the
average height of the particles that started in the bottom row. If one cell above the lowest particle is
lower than that, as it is once the jelly has tipped, it's measured from there. It starts at 100%, and is
never under 0%.

This cube tips far over and rocks back, so it gets a `Seen` line.

```sh
./jelly cube --firmness 12000 --nudge 600 --particles 343
```

```text
...
Height   71% of the mould's
Lean     65% of the mould's height
Seen     toppled in step 167, at 0.319 s
...
```

Steps count from 1, and a time is the end of its step. So `--steps 211` ends the run of `tiers` above just
as it tears. The place in `First` is where that particle's center was in the mould, before it was turned
out. `up` is from the bottom, and `out` is the straight distance from the upright center line, even for a
square. Both go by the mould's stated size, to the nearest mm. For a dessert, the line ends with the
particle's layer, as in `, in layer 2`.

## Limits
**A close verdict can go either way.**
- The simulation hasn't been compared with a real jelly.
- `--step` can change a close verdict, since a shorter step damps the wobble more. `./jelly cube` cracks,
  but it only sags with `--step 100us`.
- The firmest layer sets the step for every layer. So one firm layer slows the whole run, and damps the
  softer layers more too.
- `--particles` can change a close verdict as well. That cube also sags with `--particles 5000`.
- So can the run's length. A jelly that stands may sag in a longer run, once it has come to rest leaning.
  With `--nudge 0`, one that would fall at a touch may stand in one run and topple in a longer one.

**Fine detail needs more particles.** They start in even rows and columns, which are called the lattice.
- A layer that's too fine for the lattice is refused, and the lowest such layer is named. It's too fine if
  its particles would make under half or over twice its volume, or if it would have an empty row with jelly
  above it.
- A thin, soft filling or base is refused too, since the lattice would hold it stiff however soft it was.
  That's a layer with a row that has a row over five times as firm above it, and another such row or the
  plate below it, with fewer than 7 rows between those two. Rows with no particles don't count.
- More `--particles` mends each of those, but it can take a lot. An 8 mm filling in 800 ml of jelly needs
  around 600,000, and a far thinner one may need more than can be run. If the thin layer is also very firm,
  enough particles may make the step too short to run.
- A soft layer that only just passes is run, and can still seem firmer than it is. It may be said to stand
  when more particles would show it giving way, so try a close verdict with more.
- A hole or a ledge that's narrower than the particles' spacing isn't refused, and can be missed without
  a word.
- A flat shape may need more particles before its rim is above the fourth row, and so counts as an overhang.

**The report doesn't show everything.**
- An overhang's touch doesn't count before the last quarter of the run. Nor do its torn crumbs, or a ledge
  that starts too low to be an overhang.
- A soft, flat slab that spreads to one side can be said to topple.
- `Height` can pass 100% if the jelly is stretched, or sits on a smear of its own torn foot.
- `Seen` names a step in which the jelly was looked at. So it may have tipped a little sooner, and a run of
  another length can name another step. If the pose that it settles in is itself toppled, there's no `Seen`
  line, even if it's still rolling.
- If several particles tear first in the same step, `First` names only one. A run that's stopped has no
  `First` line.
- Beside a far firmer layer, a step that runs away can tear a particle just before the run is stopped. That
  shows as a tear if `--steps` ends the run right there.

**Sizes are limited.**
- A dessert has 1 to 32 layers. Its sizes and its total height are from 1 to 10,000 mm, apart from a last
  top of 0. A layer's firmness has the range of `--firmness`, and `--help` gives the options' ranges.
- A dessert's file of over 1,000,000 bytes is refused, without being read to its end.
- On a busy, shared 4-core Xeon, 20,000 particles took 1,000 steps in about 0.7 seconds and 5 MB, or 1.5
  seconds and 3 MB on one thread. That's with AVX-512, and AVX2 takes nearly twice as long.
- The most particles that are allowed, ten million, need 570 MB. Thin walls need more, and ten million in a
  wall half a millimeter thick took 4.6 GB.

## What's proved and what's only tested
In short, the arithmetic of each stage of a step is proved. So are the main rules that turn measurements of
the jelly into a verdict, and the rules on how a dessert's layers may be stacked. The bookkeeping that joins
the stages is only tested, and so is the promise of the same answer on any number of threads. Taking the
measurements is partly proved and partly tested. Nothing proves that the simulation is like a real jelly, or
that there are enough particles for a verdict to be right.

`stet prove --thorough` checks the proofs, and `stet test --thorough --scripts` runs the tests. The details
below use some terms from [How it works](#how-it-works).

### Proved
There's no one proof that a whole run is the same as a single plain loop's. What's missing is which cell
lists each particle, which addresses a cell's 27 nodes have, putting specks back, and clearing the sums
between steps.

- **Scatter.** A particle's 27 weights add up to exactly its mass, and balance at its position (to
  1/512 of a cell). Both scatters add just what a plain loop would, to the nodes that they're given,
  and change no others.
- **Merge.** At each node that a share needs, every share's copy is added once. The node then gets
  exactly the velocity that this sum, gravity and the plate give it, or else the run stops. A share
  needs the nodes that it gave mass to, or all of its nodes once it has taken in a particle without
  scattering it. A node makes no difference to a particle that gives it no weight.
- **Wrapping.** A node's sums wrap at 64 bits, to the same result however they're split up. In a sum
  of up to 2^32 particles' parts, the mass never wraps, and the momentum only can if the node is
  heavy enough to stop the run. A node's velocity is read back as it was written.
- **Gather.** When the vector code reports no fault, each particle has exactly the position, velocity,
  flow and strain that the one-particle code gives it from the same speck and the same nodes, and
  nothing in that has wrapped. That's for its position from the start of its cell. Moving it to
  another cell, and which fault is reported, are only tested.
- **Layers.** In that step, both kinds of code move a particle by its own layer's material, and leave it
  in that layer. Giving each layer the right material is only tested.
- **Desserts.** One that's accepted has 1 to 32 layers and is at most 10,000 mm tall. No hole cuts
  through its layer's side, and no layer stands on a point or drops through a hole. A well-written line
  is refused only if it would break one of those, or later as too fine. Reading its words and its line
  ends, and refusing a file that's too large, are only tested.
- **Detail.** No dessert is run until it has passed the check for layers that are too fine. Given a
  layer's volume and each row's particles and firmness, that check follows the rules under
  [Limits](#limits) exactly. Giving it each layer in turn, with the right volume and rows, and naming
  the lowest are only tested.
- **Floats.** The quotients, ratios and square roots that floats guess are exact, and every call is
  within the range where that holds.
- **Ranges.** The checks on a particle's velocity, flow and stress pass exactly the numbers that fit,
  and don't change them. A strain always fits in a speck, which gives back what was packed.
- **Material.** Its rules keep a strain of up to 6% in untorn jelly whole, never heal a tear, and never
  tear jelly that ends up pressed together. They do tear jelly under tension whose strain, not counting
  what has crept away, doubles its length along an axis of the grid. No other module can write a
  strain's fields, and package.stet lets only the speck and the vector step rebuild one from its numbers.
- **Plate.** A node can't move down into it, and its friction never speeds one up or turns it back.
- **Faults.** A fault that the merge or a share reports always fails the step, and a run with a
  failed step gets no verdict.
- **Verdict.** These hold of the readings that are taken through a run. Height and lean there are those
  of the jelly's top tenth. NOTES.md gives the exact rule for "settled".
  - A jelly isn't said to stand, sag or crack if it was ever seen toppled, or hasn't settled on the plate.
  - Nor is it if a reading in the last quarter of the run, or at its end, has an overhang on the plate.
  - One that tips or droops has such a reading. It has settled on the plate, was never seen toppled,
    averages at least 70% of its height in the last quarter, and ends at most 2% torn.
  - One that stands has no tear at the end. In the last quarter of the run it averages at least 88% of
    its height, and at some point comes within 15% of upright.
  - One that has settled on the plate is said to stand if it was never seen torn, toppled, under 88% of
    its height or leaning by over 15%, and has no overhang on the plate in the last quarter.
  - One that slumps averages under 70% of its height in the last quarter. Unless it's mostly torn, it
    wasn't toppled in any of that quarter's readings.
  - If a moment is named, the verdict is that it topples, and the height and lean are those of a reading
    from that step. If none is, the lean is that of a reading from the last quarter or the end, and is no
    more than the jelly ends with.

  Taking the readings, giving each its step, looking often enough to see a somersault, working out whether
  the run was long enough to settle, and printing the result are only tested.
- **Readings.** Given the middles of the jelly's top and bottom tenths and of its bottom row, and its lowest
  point, its height and lean are right to within a rounding, and neither is under 0. Each torn particle
  that's visited is counted, and an overhang is down exactly if an untorn particle of it that's visited is
  within a cell of the plate. Visiting them all, finding those middles, which particles overhang and
  whether the jelly is on the plate are only tested.
- **First tear.** The vector code's look at a batch finds a tear exactly when it has one. The step that's
  kept is the one in which a share first reports a tear, and a later one never replaces it. Given a point
  of the lattice, `up` and `out` are its true distances to the nearest mm, halves up. That every batch is
  looked at and reported, counting the steps, which particle is named and finding its point are only tested.

### Checked as it runs
- A particle's speed, flow, stress, squeeze or position that doesn't fit its number stops the run
  with an explanation. So does a node that's heavy enough for its momentum to overflow, and a step
  that changes a particle's volume by over a quarter.

Only a bug could break the rest, so they panic, with no verdict.
- In every step, the grid's mass is exactly that of the particles, and no node that's merged has more
  momentum than particles of its mass could give it.
- A fault that the vector code finds is one that the one-particle code finds too.
- `Bits` takes the last step by the one-particle code. A checksum of its positions, strains and layers
  has to match one of those that the vector code leaves for the views and the verdict.
- There's a first tear exactly if that last step, by the one-particle code, leaves something torn.
- Any index or arithmetic that isn't proved to be in range, and isn't meant to wrap, has a guard.

### Only tested
- The whole merged grid equals a single plain loop's (src/plain.tests), even as particles change cells
  and threads, and has no other blocks. Whole steps equal the plain version's too, though that shares
  the plate with them.
- The output is the same on any number of threads, including the explanation of a run that stops,
  and however the jelly is shared among them.
- Jelly springs back, sags, topples and parts when it should, and a step that runs away is stopped
  before it can pass for a tear, apart from the one case under [Limits](#limits).
- A dessert is filled with just the points that a plain version gives it (src/plain_dessert.tests), each
  in its layer, and every layer is there. A particle keeps its layer as it changes cells and threads.
- The first tear's step and particle are the plain version's. A run that ends at that step gives the same
  line, and one that ends a step sooner has nothing torn (test/first_tear.sh).
- The particles that overhang are those that a plain version finds, and an uneven underside doesn't change
  a slab's height. A run that ends at the step that `Seen` names gives the same height and lean (test/seen.sh).
- One straight square layer runs as the cube does, and splitting a layer changes nothing.
- A flung or dropped jelly doesn't topple in one run and stay up in a longer or shorter one
  (slow/patience.sh).
- The speed, the moulds, the conversion of units and the drawing.

## How it works
The program uses the material point method, in three dimensions. The jelly is a cloud of particles. In each
step, they scatter their mass and momentum to the nodes of a grid, the nodes feel gravity and the plate, and
the particles gather their new velocities back. All of the arithmetic is fixed-point, so sums come out the
same in any order, and that's why the number of threads makes no difference.

**Setting up.** src/recipe.stet holds what the cook asked for, within the ranges of src/ranges.stet.
src/setup.stet picks the lattice and the step, and src/units.stet turns millimeters and pascals into the
grid's units. src/lattice.stet says which points have jelly, and src/filling.stet puts a particle at each.

A dessert is read by src/dessert.stet, measured by src/volume.stet, cut into the lattice's rows by
src/section.stet, and refused by src/detail.stet if those don't do it justice. All of its layers use one
grid, which is what holds them together.

**A step.** The jelly is divided into compact shares, one or two for each thread (src/territories.stet and
src/share.stet). Each share scatters into private blocks of 4 by 4 by 4 nodes, which exist only where a
particle reaches (src/patch.stet). The shares' blocks are then merged by adding them together (src/grid.stet
and src/rings.stet). Each particle gathers its new velocity, deforms (src/material.stet) and scatters again
in one go. So all that has to be kept is its speck, which is its place, strain and layer (src/speck.stet).

Vector code moves eight particles at once, each from its own cell (src/teams.stet, src/batch.stet and
src/lockstep.stet). It can't divide integers, so a float guesses each quotient or square root, and integers
settle it exactly (src/vectors.stet). src/gather.stet and src/scatter.stet do the same for one particle at
a time.

**The verdict.** src/trial.stet runs the steps, and has src/gauge.stet take readings of the jelly, which
follow the overhangs that src/overhang.stet picks out. src/verdict.stet decides what happened, and
src/report.stet prints it. Until it sees a tear, each share looks for one in the particles that it has just
moved. Only the step and the particle's rank are kept, and src/spot.stet finds its place at the end.

**The checks.** The longer specs and lemmas are in src/proofs/, and each module's tests are beside it. The
scripts in test/ run the built program, with the helpers in test/helpers.sh. Those in slow/ are run by hand,
and slow/afternoon.sh times twenty trials.
