# Jelly mould tester

Will it stand? This tool fills a mould with particles of jelly, turns it out onto a plate with a
small drop and a nudge, and simulates it in three dimensions by the material point method. It prints
side views and a verdict. All of its arithmetic is in integers, so a setup gives the same bits on any
number of threads.

    stet build -o jelly
    ./jelly                                   # a dome of table jelly stands
    ./jelly tower                             # a tower of it topples
    ./jelly tower --firmness 30000            # unless it's as firm as a gummy bear
    ./jelly cube --firmness 1000              # a barely set cube collapses
    ./jelly ring --drop 400 --views 6         # splat
    ./jelly --step 2ms                        # too long a step runs away, and is stopped
    ./jelly tiers --firmness 3000 --views 1

The last of those prints this. Darker characters have more jelly behind them, and `x` marks jelly
that's torn. `Bits` is a hash of every particle, for comparing runs.

```text
Mould: tiers, 140 mm wide and 150 mm tall. Firmness: 3,000 Pa
19,518 particles, 3,071 steps of 580 us

At 1.781 s
                                    .::::::.....
                                   ..::++++++:..
                                   ..:++++++::..
                                .:::++++++++::...
                                .:++ooooooooo++:.
                            ..::++oooOOOOOoooo+:..
                           ..+ooOOO@@@@@@@@@OOoo++:.
                        ....+ooOOO@@@@@@@@@@@@OOoo+..
                       .:ooOO@@@@@@@@@@@@@@@@@@@OOo+::.
                       .+oOO@@@@@@@@@@@@@@@@@@@@@@@OOo+.
                       :+oOO@@@@@@@@@@@@@@@@@@@@@@@OOo+.
=====================================^=======================================

Bounce   ██▆▂▁▂▂▃▂▂▁▁▂▃▂▂▁▁▂▂▂▁▁▁▂▂▂▂▁▁▂▂▂▁▁▁▂▂▂▁▁▁▂▂▂▂▁▁▂▂▂▁▁▁▂▂ 69% to 100%
Sway     ▁▁▁▂▃▅▆███▇▆▅▅▅▄▅▅▆▇▇███▇▇▆▆▅▅▆▆▇▇▇▇█▇▇▇▆▆▆▆▆▆▆▇▇██▇▇▇▆▆ 0% to 17%

Height   73% of the mould's
Lean     11% of the mould's height
Torn     246 of 19,518 particles
Grid     at most 134 blocks, with exactly the particles' mass in every step
Bits     079460e98f34f4c9

IT CRACKS. It stays up, but it has started to tear.
```

The moulds are `dome`, `ring`, `cube`, `tiers`, `tower` and `mushroom`, and `--width` and `--height`
resize them. Firmness is Young's modulus in pascals. `--help` lists the rest, such as `--particles`,
`--steps` and `--threads`. The exit code is 0 for any verdict, 2 for a setup that can't be run, and 3
if an overflow or a runaway step stopped the run. The wobbling is plausible, but it hasn't been
compared with a real jelly's.

On a shared 4-core Xeon, 20,000 particles took 1,000 steps in about 1.3 seconds, or 2.7 on one
thread, in 8 MB. The most that are allowed, ten million, need 1.5 GB.

## How it works
Each thread scatters its particles into private tiles (src/tiles.stet). The tiles are added into
blocks of 4 by 4 by 4 nodes, which exist only where a particle reaches (src/grid.stet). Each particle
then gathers its new velocity (src/gather.stet) and deforms (src/material.stet). src/setup.stet turns
millimeters and pascals into the grid's units, and src/verdict.stet decides what happened.

## What's proved
- A particle's 27 shares add up to exactly its mass, and balance at its position (to 1/512 of a
  cell). That the scatter and the merge deliver those shares is only tested, and checked as it runs.
- The range check on a particle's velocity, flow and stress passes exactly the numbers that fit, and
  doesn't change them.
- Deforming a particle never heals a tear, and never tears jelly that ends up pressed together.
- The plate stops a node that moves into it, and its friction never speeds one up or turns it back.
- Given a jelly's measurements, the verdict is "it stands" exactly when it has settled, untorn and
  upright, with at least 88% of its height and a lean of at most 15%. Measuring it, and deciding
  whether it has settled, are only tested.

## What's checked as it runs
- In every step, the grid's mass is exactly that of the particles.
- A particle's speed, flow, stress, squeeze or position that doesn't fit its number stops the run
  with an explanation. So does a node that's heavy enough for its momentum to overflow, and a step
  that changes a particle's volume by over a quarter. The vector loops use wrapping sums, and the
  argument that those checks cover them is in comments, and not proved.

## What's only tested
- The merged grid equals a single plain loop's (src/plain.tests), and has no other blocks. Whole
  steps equal the plain version's too, though that shares the material and the plate with them.
- The output is the same on any number of threads, including the explanation of a run that stops.
- Jelly springs back, sags, topples and parts when it should, and a step that's too long is stopped
  before it can pass for a tear.
- The speed, the moulds, the conversion of units and the drawing.
