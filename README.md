# Jelly mould tester

Will it stand? This tool fills a mould with particles of jelly, turns it out onto a plate with a
small drop and a nudge, and simulates it in three dimensions by the material point method. It prints
side views and a verdict. Its arithmetic is fixed-point, so a setup gives the same bits on any number
of threads.

    stet build -o jelly
    ./jelly                                   # a dome of table jelly stands
    ./jelly tower                             # a tower of it topples
    ./jelly tower --firmness 30000            # unless it's as firm as a gummy bear
    ./jelly cube --firmness 1000              # a barely set cube collapses
    ./jelly ring --drop 400 --views 6         # splat
    ./jelly --step 2ms                        # too long a step runs away, and is stopped
    ./jelly tiers --firmness 3000 --views 1

The last of those prints this. Darker characters have more jelly behind them, and `x` marks jelly
that's torn. `Bits` is a hash of every particle, for comparing runs.

```text
Mould: tiers, 140 mm wide and 150 mm tall. Firmness: 3,000 Pa
19,518 particles, 3,071 steps of 580 us

At 1.781 s
                                    .::::::.....
                                   ..::++++++:..
                                   ..:++++++::..
                                .:::++++++++::...
                                .:++ooooooooo++:.
                            ..::++oooOOOOOoooo+:..
                           ..+ooOOO@@@@@@@@@OOoo++:.
                        ....+ooOOO@@@@@@@@@@@@OOoo+..
                       .:ooOO@@@@@@@@@@@@@@@@@@@OOo+::.
                       .+oOO@@@@@@@@@@@@@@@@@@@@@@@OOo+.
                       :+oOO@@@@@@@@@@@@@@@@@@@@@@@OOo+.
=====================================^=======================================

Bounce   ██▆▂▁▂▂▃▂▂▁▁▂▃▂▂▁▁▂▂▂▁▁▁▂▂▂▂▁▁▂▂▂▁▁▁▂▂▂▁▁▁▂▂▂▂▁▁▂▂▂▁▁▁▂▂ 69% to 100%
Sway     ▁▁▁▂▃▅▆███▇▆▅▅▅▄▅▅▆▇▇███▇▇▆▆▅▅▆▆▇▇▇▇█▇▇▇▆▆▆▆▆▆▆▇▇██▇▇▇▆▆ 0% to 17%

Height   73% of the mould's
Lean     11% of the mould's height
Torn     246 of 19,518 particles
Grid     at most 134 blocks, with exactly the particles' mass in every step
Bits     079460e98f34f4c9

IT CRACKS. It stays up, but it has started to tear.
```

The moulds are `dome`, `ring`, `cube`, `tiers`, `tower` and `mushroom`, and `--width` and `--height`
resize them. Firmness is Young's modulus in pascals. `--help` lists the rest, such as `--particles`,
`--steps` and `--threads`. The exit code is 0 for any verdict, 2 for a setup that can't be run, and 3
if an overflow or a runaway step stopped the run. The wobbling is plausible, but it hasn't been
compared with a real jelly's.

On a busy, shared 4-core Xeon, 20,000 particles took 1,000 steps in about 0.7 seconds and 5 MB, or 1.5
seconds and 3 MB on one thread. That's with AVX-512, and AVX2 takes nearly twice as long. The most
that are allowed, ten million, need 550 MB. slow/afternoon.sh times twenty trials.

## How it works
Each thread holds a compact part of the jelly (src/territories.stet), and scatters it into private
blocks of 4 by 4 by 4 nodes, which exist only where a particle reaches (src/patch.stet). The threads'
blocks are added together (src/grid.stet). Each particle then gathers its new velocity, deforms
(src/material.stet) and scatters again in one go, so its place and its strain are all that has to be
kept (src/speck.stet). src/setup.stet turns millimeters and pascals into the grid's units, and
src/verdict.stet decides what happened.

Vectors move eight particles at once, each from its own cell (src/teams.stet, src/batch.stet and
src/lockstep.stet). They can't divide integers, so a float guesses each quotient or square root, and
integers settle it exactly (src/rows.stet).

## What's proved
- A particle's 27 shares add up to exactly its mass, and balance at its position (to 1/512 of a
  cell). That the scatter and the merge deliver those shares is only tested, and checked as it runs.
- The range checks on a particle's velocity, flow and stress pass exactly the numbers that fit, and
  don't change them.
- A strain always stays in the range that a speck holds, and a speck gives back what was packed. The
  material's rules keep a small strain whole, never heal a tear, and never tear jelly that ends up
  pressed together.
- When the vector code reports no fault, each particle has exactly the position, velocity, flow and
  strain that the one-particle code gives it, from the same speck and the same nodes' velocities.
- The plate stops a node that moves into it, and its friction never speeds one up or turns it back.
- Given a jelly's measurements, the verdict is "it stands" exactly when it has settled, untorn and
  upright, with at least 88% of its height and a lean of at most 15%. Measuring it, and deciding
  whether it has settled, are only tested.

## What's checked as it runs
- In every step, the grid's mass is exactly that of the particles.
- A particle's speed, flow, stress, squeeze or position that doesn't fit its number stops the run
  with an explanation. So does a node that's heavy enough for its momentum to overflow, and a step
  that changes a particle's volume by over a quarter. The vector loops use wrapping sums, and the
  argument that those checks cover them is in comments, and not proved.

## What's only tested
- The merged grid equals a single plain loop's (src/plain.tests), and has no other blocks. Whole
  steps equal the plain version's too, though that shares the plate with them.
- The quotients and square roots that floats guess come out exact.
- The output is the same on any number of threads, including the explanation of a run that stops,
  and however the jelly is shared among them.
- Jelly springs back, sags, topples and parts when it should, and a step that's too long is stopped
  before it can pass for a tear.
- The speed, the moulds, the conversion of units and the drawing.
