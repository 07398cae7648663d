# Reviews

## 2027-01-07, of 4a3faf8

### What I tried
- About 4,900 random moulds and desserts of up to 2,500 particles, a third of them refused. Those that
  ran gave the same output on one thread and on several, and the right total volume. Every `First` line
  came back with `--steps` set to its step, with nothing torn a step sooner, and a dessert's named a place
  inside its layer. None panicked. One needle dropped from 6 m outlasted my 40 seconds.
- About 1,000 jellies that stand, each at the nine `--step`s nearest to where it runs away. None passed for
  a tear. I didn't manage to see the tear just before a stop that README.md mentions.
- Odd dessert files (line ends, encodings, huge numbers, links, pipes, the tool's own output), the ends of
  the options' ranges, ten million particles, 256 threads, a split layer, and a square layer as a cube.
- Ledges, necks, spires, slabs, and very soft and very firm layers, some on finer lattices too.

### Bug: a soft filling between firm layers is said to stand, however soft it is
With this in filled.txt, run `jelly --dessert filled.txt --firmness 30000`:

    round 48 100 100
    round 8 100 100 firmness 1
    round 48 100 100

**Right answer:** anything but "stands", or a refusal as too fine for the lattice. The filling is all but
water, with open sides and 400 g on top, which is 500 times its firmness. By itself it tears within 0.04 s.
NOTES.md says that jelly parts when overstretched, and that what's tested is the dessert as described
(rules 5 and 8). README.md warns only of narrow holes and ledges.

**What it did:** `IT STANDS. Serve it proudly.`, with a height of 98%, no lean, nothing torn and no warning.
It sways about as it does with no soft filling at all. It still stands with `--drop 30`, `--nudge 300` or
`--steps 40000`. With `--particles 100000` it says `IT TEARS`, with a lean of 36%.

It isn't only at 1 Pa, or only so thin. With these for line 2:

| Line 2 | The default 20,000 particles | More particles |
|-|-|-|
| `round 16 100 100 firmness 300` | stands, 97% tall, nothing torn | 100,000: topples, 11% tall |
| `round 8 100 100 firmness 300` | stands, 98% tall, nothing torn | 100,000: cracks. 300,000: tears |

### For the owner to decide
These follow NOTES.md or README.md, or neither says, but each could mislead a cook.

1. **A ledge can fall without counting.** Height and lean go only by the top, the foot and the lowest point.
   Take `round 50 80 80`, `round 10 220 220` and `round 50 80 80`, at `--firmness 30000`. The ledge is 43% of
   the jelly, and droops almost to the plate, yet `IT STANDS`. Give it `firmness 12000`, and it rips all round
   and lies on the plate. That's under 2% torn, so it "stays up, but it has started to tear".
2. **A flat slab can be said to topple.** `cube --width 300 --height 60 --firmness 1000 --nudge 300` ends 62%
   tall with 23% torn, and is told to be "firmer, shorter or wider". So is `cube --width 200 --height 20
   --firmness 200`, with the default nudge, whose views show it spreading flat on the plate.
3. **The step and the lattice can turn a verdict into "stands".** Plain `cube` cracks. With `--step 100us` it
   stands, and with `--particles 5000` it sags, with nothing torn. README.md warns of `--step`, but not of
   `--particles`, nor that a very firm layer shortens the step, and so damps the other layers too.
4. **"Stands" is only for the length of the run.** `tower --firmness 16772 --particles 2292 --nudge 0` stands,
   and topples with `--steps 12000`. Only NOTES.md warns of that. With the default nudge, one coarse dessert
   of the 1,100 or so that stood tore in a run four times as long.
5. **Old Mac line ends can drop layers.** If lines end in a bare carriage return and the first layer has a
   comment, the rest of the file is taken for that comment, and one layer is run. The heading does show it.

## 2027-01-07, second review, of e6f58fa

The code is the same as in the review above, whose findings aren't repeated here.

### What I tried
- 420 random moulds and desserts of 6,500 to 30,000 particles, for up to 1,500 steps, on one thread and on
  2 to 33. The outputs were the same, even for the two runs that were stopped, and none panicked. Two more
  gave the same output under valgrind, which has no AVX-512.
- Twelve runs at once, four threads on one core, and 256 threads. None was slowed by more than its share.
- Every mould from 1 Pa to 1 MPa, sizes from 1 mm to 10 m, odd file names, numbers and durations, counts of
  views, and a full disk. A dome with `--drop 10000` outlasted my 100 seconds on one thread.
- About 30 jellies that stay up, many only just, run four times as long. None was then said to topple.
- Bowls, pedestals and spires, and thin, soft slabs. Both bugs came from those.

### Bug 1: a wide dessert that has fallen on its side is said to stand
With `round 30 10 100` in bowl.txt, run `jelly --dessert bowl.txt --firmness 60000`. It's a shallow cone, on
a foot that's 10 mm wide.

**Right answer:** `IT TOPPLES`, or at the least "too early to tell". It has tipped off its foot by about 30
degrees, and its rim has hit the plate, so it can't fall any further. NOTES.md's rule 6 says that I'm never
told that a jelly stands when it toppled.

**What it did:** `IT STANDS. Serve it proudly.`, with a lean of 12%. The Sway chart ends at its extreme,
-48%, and this is the last view, just above that verdict:

```text
                                                   ...
                                                .:++:.
                                             .:+oo+:.
                                          .:oOOOo+:.
                                      ..:oO@@OOo+:.
                                   .:+O@@@@OOoo+:.
                               ..:oO@@@@OOOoo++:..
                           ..:+O@@@@@OOOOoo+++:.
                        ..+oO@@@@OOOOOooo+++::.
                     .:+oOOOOOOOoooooo++++:::..
                 ..:+oooooooo++++++++++::::...
                 ........::::::::::::.......
===========================================^=================================
```

With `--steps 40000` it comes to rest like that, and gets `IT SAGS. It stays up, but it has lost some of its
shape.` So more steps don't mend it, and it's no better with 5,000, 10,000, 40,000 or 100,000 particles.
Each of these ends with its rim on the plate too:

| The file | Options | What it's told |
|-|-|-|
| `round 30 10 100` | `--firmness 30000` | sags, "It stays up" |
| `round 60 20 200` | `--firmness 30000` | sags, "It stays up" |
| `round 40 16 120` | `--firmness 30000 --steps 30000` | sags, "It stays up", with a lean of 42% |
| `round 15 20 20`, then `round 40 220 220` | `--firmness 1000000 --steps 60000` | stands, at rest on its edge |

These verdicts do follow NOTES.md's finer rules, of the least lean in the last quarter, and of a top that's
"further to the side than above" the foot. But a shape this wide meets the plate before it tips that far, so
those rules and rule 6 disagree. README.md doesn't warn of it.

### Bug 2: a soft slab that has spread is said to be taller than its mould
Run `jelly cube --width 300 --height 20 --firmness 700`.

**Right answer:** a height under 100%. It's at rest under its own weight, and its last view is wider than its
first. In a scratch build that printed them, its top and bottom rows ended 87% as far apart as they began.
For the plain dome, that measure and `Height` both give 93%.

**What it did:** `Height   106% of the mould's`, and the same with `--steps 5000`. Softer reads as taller: it's
100% at 30,000 Pa and at 5,000, and 105% at 1,000. `cube --width 200 --height 10 --firmness 600` rests at 110%.

That can hide a sag. `dome --width 300 --height 20 --firmness 400` gets a height of 90% and `IT STANDS`. It's
78% by the measure above, and `Height` is 81% with `--particles 100000`. It isn't only slabs: the dome of
`--firmness 30000 --nudge 3000` rests at 110%, on a smear of torn jelly, with its shape all but unchanged.

NOTES.md does define height as from the lowest point, but a cook would take `Height` to be the jelly's.

### For the owner to decide
1. **Two refusals can give opposite advice.** A chocolate base, `round 1 140 140 firmness 5000000`, under
   `round 80 140 100`, is told "Try more --particles". With 200,000, it's told to use fewer, or a softer jelly.
