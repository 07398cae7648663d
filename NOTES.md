# Notes

## Open questions
- SPEC.md doesn't say whether the jelly is flat or solid. It's simulated in three dimensions, since
  a flat tower bends and buckles differently from a round one.

## Rules that must always hold
1. The same setup gives me the same result, bit for bit, on any number of threads.
2. The threads' blocks add up to exactly the grid that one plain loop would scatter.
3. No jelly is lost or made up: the grid's mass is exactly that of the particles.
4. An overflow or a runaway step stops the run and tells me why. It never gives me a verdict.
5. My jelly springs back from a small strain, sags under a larger one and parts when overstretched.
6. I'm never told that a jelly stands when it tore, toppled or slumped.
7. Twenty thousand particles over a thousand steps take seconds, and blocks are kept only where
   there's jelly.
