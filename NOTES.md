# Notes

## Rules that must always hold
1. The same setup gives me the same result, bit for bit, on any number of threads.
2. The threads' blocks add up to exactly the grid that one plain loop would scatter. No jelly is lost or
   made up, so the grid's mass is exactly that of the particles.
3. An overflow or a runaway step stops the run and tells me why. It never gives me a verdict.
4. My jelly springs back from a small strain, sags under a larger one and parts when overstretched.
5. I'm never told that a jelly stands when it tore, toppled or slumped. Nor am I told that it stands, sags
   or cracks when an untorn particle of an overhang ends on the plate. README.md says what an overhang is.
6. Twenty thousand particles over a thousand steps take seconds, and blocks are kept only where
   there's jelly.
7. What's tested is the dessert that I described: every layer is there, and each particle keeps its
   layer's firmness all run long.
8. One straight square layer gives the `Bits` and verdict of the cube of that size. Splitting a layer,
   keeping its shape and firmness, changes neither, unless it's refused.
9. The step that's named for the first tear is really the first. With `--steps` set to it, something is
   torn and I get the same line. With one fewer, nothing is torn.

## Other rules that a user would notice
- A jelly has settled if the run lasted for the drop plus ten times as long as a fall from its own height,
  and it got no more than 2% of its height lower or further over in the last quarter than in the two
  before. Without `--steps`, a run lasts just that long, and doesn't go on by itself until the jelly rests.
  A settled jelly is judged by its average height and its least lean in the last quarter, and any other by
  its last reading. It's off the plate if none of its untorn particles is within a cell of it.
- A jelly is toppled if its top is below its foot, or further to the side than above it and by over a third
  of its height, unless most of it is torn. That's looked for in how it ended, in the run's 56 readings,
  and at every 16th step. `Seen` names the first such reading, or the first such 16th step if no reading
  saw it. For a jelly that would slump, only the readings of the last quarter count.
- The verdict is the first of these that fits. It topples if it ended toppled, or would slump but was seen
  toppled. It slumps if it settled under 70% of its height, and tears if over 2% is torn, or does both. It
  topples if it was ever seen toppled. It's too early to tell if it hasn't settled, or is off the plate in
  any reading of the last quarter. It tips or droops if an untorn particle of an overhang is on the plate
  in any of those. It cracks if any is torn. It sags under 88% of its height, or with a lean of over 15%.
- The default drop of 5 mm and nudge of 100 mm a second are there to upset a jelly that's only just
  balanced. With no nudge, one that would fall at a touch may be said to stand, and yet topple in a
  longer run as rounding errors grow. One that stands can also sag in a longer run, once it has come to
  rest leaning.
- The number of particles is only approximate, since they're on an even lattice, and the mould's size
  is rounded to that lattice. A setup with fewer than 4 across or 4 up is refused.
- A setup is refused if its step is so short that rounding would change gravity by over 1.5%, or so
  long that its forces don't fit. Any other `--step` is tried, even one that's longer than the safe one.
- The ranges of the options, which `--help` gives, come from the number scaling.
- `--threads` is capped at 256. The work is cut into that many shares, or twice as many if there's
  plenty of it, and they run on no more threads than there are cores.
- The jelly is easier to compress than a real one, which would need far shorter steps. Its bulk
  modulus grows with its firmness, its height, the drop and the nudge.
- The plate is endless and rough, and not sticky.
- A dessert is filled like a mould of its greatest width and total height, at a spacing that comes from
  its true volume. A particle is in the layer that holds its center, the upper one at a joint. A center
  that's exactly on the outside, or on the wall of a hole, is in the jelly.
- Each layer is the jelly that its firmness would give in a mould of the whole dessert's height. Layers
  part only by tearing, and the safe step is the firmest layer's.
- A dessert's numbers are plain digits, with no sign or commas, and its words are in lower case. A
  comment can be in any encoding, and a byte-order mark is skipped.
- The line at fault for too many layers, or too great a height, is the one that goes over.
- Of several refusals, the first of these is given: options that clash, the file, the setup, and detail
  that's too fine. A layer that's too fine in several ways is refused for its volume, then for an empty
  row, and only then for being thin and soft.
- Lengths are printed without commas, though counts have them.
- Of several particles that tear first in the same step, the one that's named is the first that the
  mould was filled with. So it's the same one on any number of threads, though it needn't be the lowest.
