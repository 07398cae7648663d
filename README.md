# Jelly mould tester

Will it stand? This tool fills a mould with particles of jelly, turns it out onto a plate with a
small drop and a nudge, and simulates it in three dimensions by the material point method. It prints
side views and a verdict. Its arithmetic is fixed-point, so a setup gives the same bits on any number
of threads.

    stet build -o jelly
    ./jelly                                   # a dome of table jelly stands
    ./jelly tower                             # a tower of it topples
    ./jelly tower --firmness 30000            # unless it's as firm as a gummy bear
    ./jelly cube --firmness 1000              # a barely set cube collapses
    ./jelly ring --drop 400 --views 6         # splat
    ./jelly --step 2ms                        # too long a step runs away, and is stopped
    ./jelly tiers --firmness 3000 --views 1

The last of those prints this. Darker characters have more jelly behind them, and `x` marks jelly
that's torn. `Bits` is a hash of every particle, for comparing runs.

```text
Mould: tiers, 140 mm wide and 150 mm tall. Firmness: 3,000 Pa
19,518 particles, 3,071 steps of 580 us

At 1.781 s
                                    .::::::.....
                                   ..::++++++:..
                                   ..:++++++::..
                                .:::++++++++::...
                                .:++ooooooooo++:.
                            ..::++oooOOOOOoooo+:..
                           ..+ooOOO@@@@@@@@@OOoo++:.
                        ....+ooOOO@@@@@@@@@@@@OOoo+..
                       .:ooOO@@@@@@@@@@@@@@@@@@@OOo+::.
                       .+oOO@@@@@@@@@@@@@@@@@@@@@@@OOo+.
                       :+oOO@@@@@@@@@@@@@@@@@@@@@@@OOo+.
=====================================^=======================================

Bounce   ██▆▂▁▂▂▃▂▂▁▁▂▃▂▂▁▁▂▂▂▁▁▁▂▂▂▂▁▁▂▂▂▁▁▁▂▂▂▁▁▁▂▂▂▁▁▁▂▂▂▁▁▁▂▂ 69% to 100%
Sway     ▁▁▁▂▃▅▆███▇▆▅▅▅▄▅▅▆▇▇███▇▇▆▆▅▅▆▆▇▇▇▇█▇▇▇▆▆▆▆▆▆▆▇▇██▇▇▇▆▆ 0% to 17%

Height   73% of the mould's
Lean     11% of the mould's height
Torn     246 of 19,518 particles
First    tear in step 211, at 0.122 s, 6 mm up and 54 mm out
Grid     at most 134 blocks, with exactly the particles' mass in every step
Bits     079460e98f34f4c9

IT CRACKS. It stays up, but it has started to tear.
```

`Height`, `Bounce` and the verdict all measure the jelly's top tenth from its underside. That goes by the
average height of the particles that started in the bottom row, or by one cell above the lowest particle if
that's lower, as it is once the jelly has tipped. A cell is two rows of particles. Height starts at 100% and
is never under 0%. It can pass 100% if the jelly is stretched, or sits on a smear of its own torn foot.

`First` says when and where it first tore, so you can tell the landing from a later lean, and which part
to change. It comes with any verdict if anything is torn, but not if the run is stopped. Steps count
from 1, and the time is the end of that step, so `--steps 211` ends this run just as it tears. The place
is where that particle's center was in the mould, before it was turned out. `up` is from the bottom,
and `out` is the straight distance from the upright center line, for a square too. Both are measured in
the mould's stated size, to the nearest mm. If several particles tore in that step, it names one of them.

A jelly that tips far over has toppled, even if it rocks or rolls back and is upright in the last view. When
the verdict comes from such a moment, and not from how the jelly ended, `Height` and `Lean` are from that
moment too, and the line below them names it. `cube --firmness 12000 --nudge 600 --particles 343` prints:

```text
Height   71% of the mould's
Lean     65% of the mould's height
Seen     toppled in step 167, at 0.319 s
```

That's a step in which it was looked at, so it may have tipped a little sooner, and a run of another length
can name another. How a settled jelly ended is its average height and least lean in the run's last quarter.
If that pose is itself toppled, there's no `Seen` line, even if the jelly is still rolling.

A wide jelly can fall on its rim without leaning far, and a ledge can droop while the top stays put. So in
place of stands, sags or cracks, it says `IT TIPS OR DROOPS` if an untorn particle of an overhang is within
a cell of the plate in any reading of the run's last quarter. A particle overhangs if, in the mould, it's
above the fourth row, its center is more than a quarter of the way up, and the bottom row has no particle
directly under it. That goes for moulds and desserts alike. An earlier touch doesn't count, and nor do torn
crumbs, or a ledge that starts too low to be an overhang. A flat shape may need more `--particles` before
its rim is above the fourth row.

The moulds are `dome`, `ring`, `cube`, `tiers`, `tower` and `mushroom`, and `--width` and `--height`
resize them. Firmness is Young's modulus in pascals. `--help` lists the rest, such as `--particles`,
`--steps` and `--threads`. The exit code is 0 for any verdict, 2 for a setup that can't be run, and 3
if an overflow or a runaway step stopped the run. The wobbling is plausible, but it hasn't been
compared with a real jelly's. A shorter step damps it more, so `--step` can change a close verdict.

On a busy, shared 4-core Xeon, 20,000 particles took 1,000 steps in about 0.7 seconds and 5 MB, or 1.5
seconds and 3 MB on one thread. That's with AVX-512, and AVX2 takes nearly twice as long. The most
that are allowed, ten million, need 570 MB. slow/afternoon.sh times twenty trials.

## Your own dessert
`--dessert FILE` takes the place of a mould's name, `--width` and `--height`. The file describes the
dessert as it stands once it's turned out, in 1 to 32 layers, one a line, from the plate upward:

    round 40 160 140 hole 50 firmness 12000
    square 40 90 90
    round 40 80 0   # a point

- A layer is `round` or `square`. Then come its height, and its widths at the bottom and the top, in
  whole millimeters. The width changes evenly between them. Layers are centered, and squares face as
  the cube does.
- `hole` and `firmness` may follow, once each, in either order. The hole is the diameter of a round
  shaft through that layer. A layer with no firmness takes `--firmness`, and the range is the same.
- Sizes are from 1 to 10,000, as is the total height, but the last layer's top may be 0. A hole is
  narrower than both widths of its layer. Where two layers meet, each is wider than the other's hole.
- Spaces or tabs separate words, `#` starts a comment, and blank lines are skipped. A line ends at a line
  feed or a carriage return, and a carriage return that's followed by a line feed is one line end.
- A file of over 1,000,000 bytes is refused as too large, without being read to its end.

With that in crown.txt, `./jelly --dessert crown.txt` gives the true volumes to mix, each rounded by
itself to the nearest ml. It also says how much of each layer tore, so you know which to firm up,
and any `First` line ends with that particle's layer, as in `, in layer 2`.

```text
Mould: crown.txt, 160 mm wide and 120 mm tall. Volume: 1,020 ml
Layer 1: 40 mm, 12,000 Pa, 629 ml
Layer 2: 40 mm, 5,000 Pa, 324 ml
Layer 3: 40 mm, 5,000 Pa, 67 ml
20,093 particles, 3,231 steps of 494 us
...
Torn     0 of 20,093 particles
         layer 1: 0 of 12,420
         layer 2: 0 of 6,250
         layer 3: 0 of 1,423
```

A bad line is refused by its number. So is a layer that's too fine for the lattice: one whose particles
would make under half or over twice its volume, or that would have an empty row with jelly above it.
So is a thin, soft filling or base, which the lattice would hold stiff however soft it was. That's a layer
with a row of particles that has a row over five times as firm above it, and another such row or the plate
below it, with fewer than 7 rows between those two. Rows with no particles don't count. The lowest layer
that's too fine is the one that's named. More `--particles` mends each of these, but it can take a lot: an
8 mm filling in 800 ml of jelly needs around 600,000, and a far thinner one may need more than can be run.

A soft layer that only just passes is run, and can still seem firmer than it is, so try a close verdict
with more particles. A hole or a ledge that's narrower than the particles' spacing isn't refused, and can
be missed without a word.

The firmest layer sets the step, so one firm layer slows the whole run. Thin walls need more memory:
ten million particles in a wall half a millimeter thick took 4.6 GB.

## How it works
Each thread holds a compact part of the jelly (src/territories.stet), and scatters it into private
blocks of 4 by 4 by 4 nodes, which exist only where a particle reaches (src/patch.stet). The threads'
blocks are added together (src/grid.stet and src/rings.stet). Each particle then gathers its new
velocity, deforms (src/material.stet) and scatters again in one go, so its place, strain and layer are
all that has to be kept (src/speck.stet). src/setup.stet turns millimeters and pascals into the grid's
units, and src/verdict.stet decides what happened. The longer specs and lemmas are in src/proofs/.

A dessert is read by src/dessert.stet, measured by src/volume.stet, cut into the lattice's rows by
src/section.stet, and refused by src/detail.stet if those don't do it justice. All of its layers share
one grid, which is what holds them together.

Vectors move eight particles at once, each from its own cell (src/teams.stet, src/batch.stet and
src/lockstep.stet). They can't divide integers, so a float guesses each quotient or square root, and
integers settle it exactly (src/vectors.stet).

Until it sees a tear, each thread looks for one in the particles that it has just moved. Only the step
and the particle's rank are kept, and the mould is gone through again at the end to find its place.

## What's proved
The arithmetic of a step is proved a stage at a time. The bookkeeping that joins the stages isn't:
which cell lists each particle, which addresses a cell's 27 nodes have, putting specks back, and
clearing the sums between steps. So there's no one proof that a whole run is the plain loop's.

Nor is it proved that there are enough particles for the verdict to be right. A soft layer between firm
ones can pass every check, and yet be said to stand when more `--particles` would show it giving way.

- **Scatter.** A particle's 27 weights add up to exactly its mass, and balance at its position (to
  1/512 of a cell). Both scatters add just what a plain loop would, to the nodes that they're given,
  and change no others.
- **Merge.** At each node that a thread needs, every thread's copy is added once. The node then gets
  exactly the velocity that this sum, gravity and the plate give it, or else the run stops. A thread
  needs the nodes that it gave mass to, or all of its nodes once it has taken in a particle without
  scattering it. A node makes no difference to a particle that gives it no weight.
- **Wrapping.** A node's sums wrap at 64 bits, to the same result however they're split up. In a sum
  of up to 2^32 particles' parts, the mass never wraps, and the momentum only can if the node is
  heavy enough to stop the run. A node's velocity is read back as it was written.
- **Gather.** When the vector code reports no fault, each particle has exactly the position, velocity,
  flow and strain that the one-particle code gives it from the same speck and the same nodes, and
  nothing in that has wrapped. That's for its position from the start of its cell. Moving it to
  another cell, and which fault is reported, are only tested.
- **Layers.** In that step, both kinds of code move a particle by its own layer's material, and leave it
  in that layer. Giving each layer the right material is only tested.
- **Desserts.** One that's accepted has 1 to 32 layers and is at most 10,000 mm tall. No hole cuts
  through its layer's side, and no layer stands on a point or drops through a hole. A well-written line
  is refused only if it would break one of those, or later as too fine. Reading its words and its line
  ends, and refusing a file that's too large, are only tested.
- **Detail.** No dessert is run until it has passed the check for layers that are too fine. Given a
  layer's volume and each row's particles and firmness, that check follows the rules under "Your own
  dessert" exactly. Giving it each layer in turn, with the right volume and rows, and naming the lowest
  are only tested.
- **Floats.** The quotients, ratios and square roots that floats guess are exact, and every call is
  within the range where that holds.
- **Ranges.** The checks on a particle's velocity, flow and stress pass exactly the numbers that fit,
  and don't change them. A strain always fits in a speck, which gives back what was packed.
- **Material.** Its rules keep a strain of up to 6% in untorn jelly whole, never heal a tear, and never
  tear jelly that ends up pressed together. They do tear jelly under tension whose strain, not counting
  what has crept away, doubles its length along an axis of the grid. No other module can write a
  strain's fields, and package.stet lets only the speck and the vector step rebuild one from its numbers.
- **Plate.** A node can't move down into it, and its friction never speeds one up or turns it back.
- **Faults.** A fault that the merge or a thread reports always fails the step, and a run with a
  failed step gets no verdict.
- **Verdict.** These hold of the readings that are taken through a run. Height and lean there are those
  of the jelly's top tenth. NOTES.md defines "toppled" and "settled".
  - A jelly isn't said to stand, sag or crack if it was ever seen toppled, or hasn't settled on the plate.
  - Nor is it if a reading in the last quarter of the run, or at its end, has an overhang on the plate.
  - One that tips or droops has such a reading. It has settled on the plate, was never seen toppled,
    averages at least 70% of its height in the last quarter, and ends at most 2% torn.
  - One that stands has no tear at the end. In the last quarter of the run it averages at least 88% of
    its height, and at some point comes within 15% of upright.
  - One that has settled on the plate is said to stand if it was never seen torn, toppled, under 88% of
    its height or leaning by over 15%, and has no overhang on the plate in the last quarter.
  - One that slumps averages under 70% of its height in the last quarter. Unless it's mostly torn, it
    wasn't toppled in any of that quarter's readings.
  - If a moment is named, the verdict is that it topples, and the height and lean are those of a reading
    from that step. If none is, the lean is that of a reading from the last quarter or the end, and is no
    more than the jelly ends with.

  Taking the readings, giving each its step, looking often enough to see a somersault, working out whether
  the run was long enough to settle, and printing the result are only tested.
- **Readings.** Given the middles of the jelly's top and bottom tenths and of its bottom row, and its lowest
  point, its height and lean are right to within a rounding, and neither is under 0. Each torn particle
  that's visited is counted, and an overhang is down exactly if an untorn particle of it that's visited is
  within a cell of the plate. Visiting them all, finding those middles, which particles overhang and
  whether the jelly is on the plate are only tested.
- **First tear.** The vector code's look at a batch finds a tear exactly when it has one. The step that's
  kept is the one in which a thread first reports a tear, and a later one never replaces it. Given a point
  of the lattice, `up` and `out` are its true distances to the nearest mm, halves up. That every batch is
  looked at and reported, counting the steps, which particle is named and finding its point are only tested.

## What's checked as it runs
- A particle's speed, flow, stress, squeeze or position that doesn't fit its number stops the run
  with an explanation. So does a node that's heavy enough for its momentum to overflow, and a step
  that changes a particle's volume by over a quarter.

Only a bug could break the rest, so they panic, with no verdict.
- In every step, the grid's mass is exactly that of the particles, and no node that's merged has more
  momentum than particles of its mass could give it.
- A fault that the vector code finds is one that the one-particle code finds too.
- `Bits` takes the last step by the one-particle code. A checksum of its positions, strains and layers
  has to match one of those that the vector code leaves for the views and the verdict.
- There's a first tear exactly if that last step, by the one-particle code, leaves something torn.
- Any index or arithmetic that isn't proved to be in range, and isn't meant to wrap, has a guard.

## What's only tested
- The whole merged grid equals a single plain loop's (src/plain.tests), even as particles change cells
  and threads, and has no other blocks. Whole steps equal the plain version's too, though that shares
  the plate with them.
- The output is the same on any number of threads, including the explanation of a run that stops,
  and however the jelly is shared among them.
- Jelly springs back, sags, topples and parts when it should, and a step that runs away is stopped
  before it can pass for a tear. But beside a far firmer layer, a particle can tear just before the
  stop, which shows if `--steps` ends the run right there.
- A dessert is filled with just the points that a plain version gives it (src/plain_dessert.tests), each
  in its layer, and every layer is there. A particle keeps its layer as it changes cells and threads.
- The first tear's step and particle are the plain version's. A run that ends at that step gives the same
  line, and one that ends a step sooner has nothing torn (test/first_tear.sh).
- The particles that overhang are those that a plain version finds, and an uneven underside doesn't change
  a slab's height. A run that ends at the step that `Seen` names gives the same height and lean (test/seen.sh).
- One straight square layer runs as the cube does, and splitting a layer changes nothing.
- A flung or dropped jelly doesn't topple in one run and stay up in a longer or shorter one
  (slow/patience.sh).
- The speed, the moulds, the conversion of units and the drawing.
