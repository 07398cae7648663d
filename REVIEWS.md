# Reviews

## 2027-01-07, of 4a3faf8

### What I tried
- About 4,900 random moulds and desserts of up to 2,500 particles, a third of them refused. Those that
  ran gave the same output on one thread and on several, and the right total volume. Every `First` line
  came back with `--steps` set to its step, with nothing torn a step sooner, and a dessert's named a place
  inside its layer. None panicked. One needle dropped from 6 m outlasted my 40 seconds.
- About 1,000 jellies that stand, each at the nine `--step`s nearest to where it runs away. None passed for
  a tear. I didn't manage to see the tear just before a stop that README.md mentions.
- Odd dessert files (line ends, encodings, huge numbers, links, pipes, the tool's own output), the ends of
  the options' ranges, ten million particles, 256 threads, a split layer, and a square layer as a cube.
- Ledges, necks, spires, slabs, and very soft and very firm layers, some on finer lattices too.

### Bug: a soft filling between firm layers is said to stand, however soft it is
With this in filled.txt, run `jelly --dessert filled.txt --firmness 30000`:

    round 48 100 100
    round 8 100 100 firmness 1
    round 48 100 100

**Right answer:** anything but "stands", or a refusal as too fine for the lattice. The filling is all but
water, with open sides and 400 g on top, which is 500 times its firmness. By itself it tears within 0.04 s.
NOTES.md says that jelly parts when overstretched, and that what's tested is the dessert as described
(rules 5 and 8). README.md warns only of narrow holes and ledges.

**What it did:** `IT STANDS. Serve it proudly.`, with a height of 98%, no lean, nothing torn and no warning.
It sways about as it does with no soft filling at all. It still stands with `--drop 30`, `--nudge 300` or
`--steps 40000`. With `--particles 100000` it says `IT TEARS`, with a lean of 36%.

It isn't only at 1 Pa, or only so thin. With these for line 2:

| Line 2 | The default 20,000 particles | More particles |
|-|-|-|
| `round 16 100 100 firmness 300` | stands, 97% tall, nothing torn | 100,000: topples, 11% tall |
| `round 8 100 100 firmness 300` | stands, 98% tall, nothing torn | 100,000: cracks. 300,000: tears |

### For the owner to decide
These follow NOTES.md or README.md, or neither says, but each could mislead a cook.

1. **A ledge can fall without counting.** Height and lean go only by the top, the foot and the lowest point.
   Take `round 50 80 80`, `round 10 220 220` and `round 50 80 80`, at `--firmness 30000`. The ledge is 43% of
   the jelly, and droops almost to the plate, yet `IT STANDS`. Give it `firmness 12000`, and it rips all round
   and lies on the plate. That's under 2% torn, so it "stays up, but it has started to tear".
2. **A flat slab can be said to topple.** `cube --width 300 --height 60 --firmness 1000 --nudge 300` ends 62%
   tall with 23% torn, and is told to be "firmer, shorter or wider". So is `cube --width 200 --height 20
   --firmness 200`, with the default nudge, whose views show it spreading flat on the plate.
3. **The step and the lattice can turn a verdict into "stands".** Plain `cube` cracks. With `--step 100us` it
   stands, and with `--particles 5000` it sags, with nothing torn. README.md warns of `--step`, but not of
   `--particles`, nor that a very firm layer shortens the step, and so damps the other layers too.
4. **"Stands" is only for the length of the run.** `tower --firmness 16772 --particles 2292 --nudge 0` stands,
   and topples with `--steps 12000`. Only NOTES.md warns of that. With the default nudge, one coarse dessert
   of the 1,100 or so that stood tore in a run four times as long.
5. **Old Mac line ends can drop layers.** If lines end in a bare carriage return and the first layer has a
   comment, the rest of the file is taken for that comment, and one layer is run. The heading does show it.
