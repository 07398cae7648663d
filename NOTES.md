# Notes

## Rules that must always hold
1. The same setup gives me the same result, bit for bit, on any number of threads.
2. The threads' blocks add up to exactly the grid that one plain loop would scatter. No jelly is lost or
   made up, so the grid's mass is exactly that of the particles.
3. An overflow or a runaway step stops the run and tells me why. It never gives me a verdict.
4. My jelly springs back from a small strain, sags under a larger one and parts when overstretched.
5. I'm never told that a jelly stands when it tore, toppled or slumped. Nor am I told that it stands, sags
   or cracks when an untorn particle of an overhang ends on the plate. README.md says what an overhang is.
6. Twenty thousand particles over a thousand steps take seconds, and blocks are kept only where
   there's jelly.
7. What's tested is the dessert that I described: every layer is there, and each particle keeps its
   layer's firmness all run long.
8. One straight square layer gives the `Bits` and verdict of the cube of that size. Splitting a layer,
   keeping its shape and firmness, changes neither, unless it's refused.
9. The step that's named for the first tear is really the first. With `--steps` set to it, something is
   torn and I get the same line. With one fewer, nothing is torn.

## Other rules that a user would notice
- Settling and toppling go by 56 readings, at even times through the run. A jelly has settled if the run
  lasted for the drop plus ten times as long as a fall from its own height, and it got no more than 2% of
  its height lower or further over in the last quarter than in the two before. Without `--steps`, a run
  lasts just that long, whether or not the jelly rests. It has left the plate if, in a reading, none of its
  untorn particles is within a cell of it. One that hasn't settled is judged by its last reading. A topple
  is looked for in each reading, and at every 16th step too. `Seen` names the first reading that saw one,
  or else the first such step. For a jelly that would slump, only the last quarter's readings count.
- The number of particles is only approximate, since they're on an even lattice, and the mould's size
  is rounded to that lattice. A setup with fewer than 4 across or 4 up is refused.
- A setup is refused if its step is so short that rounding would change gravity by over 1.5%, or so
  long that its forces don't fit. Any other `--step` is tried, even one that's longer than the safe one.
- `--threads` is capped at 256. No more threads are started than there are cores.
- The jelly is easier to compress than a real one, which would need far shorter steps. Its bulk
  modulus grows with its firmness, its height, the drop and the nudge.
- The jelly is solid all through. The plate is endless and rough, and not sticky.
- A dessert is filled like a mould of its greatest width and total height, at a spacing that comes from
  its true volume. A particle is in the layer that holds its center, the upper one at a joint. A center
  that's exactly on the outside, or on the wall of a hole, is in the jelly.
- Each layer is the jelly that its firmness would give in a mould of the whole dessert's height. Layers
  part only by tearing.
- A dessert's numbers are plain digits, with no sign or commas, and its words are in lower case. A
  comment can be in any encoding, and a byte-order mark is skipped.
- The line at fault for too many layers, or too great a height, is the one that goes over.
- Of several refusals, the first of these is given: options that clash, the file, the setup, and detail
  that's too fine. A layer that's too fine in several ways is refused for its volume, then for an empty
  row, and only then for being thin and soft.
- Lengths are printed without commas, though counts have them.
- Of several particles that tear first in the same step, the one that's named is the first that the
  mould was filled with. So it's the same one on any number of threads, though it needn't be the lowest.
