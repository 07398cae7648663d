#!/bin/sh
# Runs desserts from start to finish, and expects exactly this output on any number of threads.
set -e
. "$(dirname "$0")/helpers.sh"

printf '# a plain block\n\nsquare\t100  100 100   # one litre\n' > block.txt
expect 0 --dessert block.txt --particles 216 --views 1 <<'END'
Mould: block.txt, 100 mm wide and 100 mm tall. Volume: 1,000 ml
Layer 1: 100 mm, 5,000 Pa, 1,000 ml
216 particles, 539 steps of 2,710 us

At 1.460 s
                         .::::......
                         :@@@@@@@@@OOOOoooooooooooooo:
                         :@@@@@@@@@@@@@@@@@@@@@@@@@@@o
                         @@@@@@@@@@@@@@@@@@@@@@@@@@@@o
                         @@@@@@@@@@@@@@@@@@@@@@@@@@@@o
                        o@@@@@@@@@@@@@@@@@@@@@@@@@@@@O
                        O@@@@@@@@O@@@@O@@@@@@@@@@@@@@@
                       +@@@@@@@@@@@@@@@@@@@@@@@@@@@@@@.
                       o@@@@o@@@@+@@@@+@@@@o@@@@@O@@@@.
                      +@@@@@@@@@@@@@@@O@@@@o@@@@@@@@@@.
                      o@@@@o@@@@o@@@@@@@@@@o@@@@O@@@@@.
                      @@@@@O@@@@O@@@@@@@@@@@@@@@@@@@@@.
                      O@@@@o@@@@+@@@@+@@@@oO@@@@+@@@@:.
====================================^========================================

Bounce   ██▅▂▁▂▄▅▄▃▂▁▂▃▄▄▃▂▂▃▃▄▃▃▂▂▃▃▃▃▃▂▂▃▃▃▃▃▃▃▃▃▃▃▃▃▃▃▃▃▃▃▃▃▃▃ 81% to 100%
Sway     ▁▁▂▄▅▇██████▇▆▅▄▃▂▂▁▁▁▁▂▃▃▄▅▆▆▇▇▇▇▆▆▅▅▄▃▃▂▂▂▂▂▃▃▃▄▄▅▅▆▆▆ 0% to 12%

Height   86% of the mould's
Lean     2% of the mould's height
Torn     0 of 216 particles
         layer 1: 0 of 216
Grid     at most 8 blocks, with exactly the particles' mass in every step
Bits     082f28d74fc95c8b

IT SAGS. It stays up, but it has lost some of its shape.
END

printf 'round 90 80 70 firmness 40000\nround 90 70 60\n' > tower.txt
expect 0 --dessert tower.txt --firmness 8000 --particles 460 --views 0 <<'END'
Mould: tower.txt, 80 mm wide and 180 mm tall. Volume: 697 ml
Layer 1: 90 mm, 40,000 Pa, 398 ml
Layer 2: 90 mm, 8,000 Pa, 299 ml
468 particles, 1,864 steps of 1,045 us

Bounce   █▆▁▅█▅▁▃▆▅▁▂▆▅▂▃▆▆▃▃▆▆▄▄▆▆▄▄▅▆▄▄▅▆▅▄▅▆▅▄▄▅▄▃▄▅▄▃▄▅▄▄▄▅▅▄ 91% to 100%
Sway     ▁▂▃▄▆▇▇███████▇▇▇▆▅▄▄▃▂▂▁▁▁▁▁▁▁▁▁▂▂▃▃▄▄▅▅▆▆▆▆▇▇▇▇▆▆▆▅▅▅▄ -2% to 17%

Height   95% of the mould's
Lean     7% of the mould's height
Torn     0 of 468 particles
         layer 1: 0 of 280
         layer 2: 0 of 188
Grid     at most 16 blocks, with exactly the particles' mass in every step
Bits     f76cde77bd4dd266

IT STANDS. Serve it proudly.
END

printf 'round 90 80 70\nround 90 70 60 firmness 40000\n' > tower.txt
expect 0 --dessert tower.txt --firmness 8000 --particles 460 --views 0 <<'END'
Mould: tower.txt, 80 mm wide and 180 mm tall. Volume: 697 ml
Layer 1: 90 mm, 8,000 Pa, 398 ml
Layer 2: 90 mm, 40,000 Pa, 299 ml
468 particles, 1,864 steps of 1,045 us

Bounce   ███▇████▇▇▇▆▆▅▄▃▁▁▁▁▁▁▁▁▁▁▁▁▁▁▁▁▁▁▁▁▁▁▁▁▁▁▁▁▁▁▁▁▁▁▁▁▁▁▁▁ 8% to 100%
Sway     ▁▁▁▁▁▂▂▃▃▃▄▅▆▆▇█████████████████████████████████████████ 0% to 92%

Height   11% of the mould's
Lean     90% of the mould's height
Torn     7 of 468 particles
         layer 1: 7 of 280
         layer 2: 0 of 188
First    tear in step 289, at 0.302 s, 17 mm up and 34 mm out, in layer 1
Grid     at most 18 blocks, with exactly the particles' mass in every step
Bits     353754dbd1c62308

IT TOPPLES. Make it firmer, shorter or wider.
END

printf 'round 40 160 140 firmness 12000 hole 50\nsquare 40 90 90\nround 40 80 0 firmness 2000\n' > crown.txt
expect 0 --dessert crown.txt --particles 420 --views 0 <<'END'
Mould: crown.txt, 160 mm wide and 120 mm tall. Volume: 1,020 ml
Layer 1: 40 mm, 12,000 Pa, 629 ml
Layer 2: 40 mm, 5,000 Pa, 324 ml
Layer 3: 40 mm, 2,000 Pa, 67 ml
388 particles, 892 steps of 1,791 us

Bounce   █▆▁▁▇▇▄▂▄▆▅▃▃▅▅▄▄▄▄▄▄▄▄▄▄▄▄▄▄▄▄▄▄▄▄▄▄▄▄▄▄▄▄▄▄▄▄▄▄▄▄▄▄▄▄▄ 90% to 100%
Sway     ▄▅▇██▅▂▁▁▂▄▅▆▇▆▅▄▃▂▂▃▄▅▅▅▅▄▄▃▃▃▄▄▅▅▅▄▄▄▄▄▄▄▄▄▄▄▄▄▄▄▄▄▄▄▄ -4% to 6%

Height   94% of the mould's
Lean     0% of the mould's height
Torn     0 of 388 particles
         layer 1: 0 of 260
         layer 2: 0 of 108
         layer 3: 0 of 20
Grid     at most 16 blocks, with exactly the particles' mass in every step
Bits     a3ea4175cb78f2d5

IT STANDS. Serve it proudly.
END

printf 'round 90 80 70 firmness 40000\nround 90 70 60\n' > tower.txt
expect 3 --dessert tower.txt --firmness 8000 --particles 460 --step 2600us --views 0 <<'END'
Mould: tower.txt, 80 mm wide and 180 mm tall. Volume: 697 ml
Layer 1: 90 mm, 40,000 Pa, 398 ml
Layer 2: 90 mm, 8,000 Pa, 299 ml
468 particles, 750 steps of 2,600 us
END
has err '1045us'

printf '# the top would fall through\nround 40 160 160 hole 60\n\nround 40 60 80\n' > ring.txt
is_refused 'line 4' --dessert ring.txt

printf 'square 50 100 100\nsquare 1 100 100 firmness 30000\nsquare 49 100 100\n' > glazed.txt
is_refused 'line 2' --dessert glazed.txt --particles 1000

# It starts with a byte-order mark.
printf '\357\273\277# an hourglass\nround 50 100 1\nround 50 1 100\n' > waist.txt
is_refused 'line 2' --dessert waist.txt --particles 300 --views 0

printf 'square 100 100 100\n' > block.txt
is_refused '--dessert' --dessert block.txt --height 120

printf 'round 48 100 100\nround 8 100 100 firmness 1\nround 48 100 100\n' > filled.txt
is_refused 'line 2' --dessert filled.txt --firmness 30000

printf 'square 60 70 70 firmness 2000\nsquare 20 70 70 firmness 10001\n' > base.txt
is_refused 'line 1' --dessert base.txt --particles 392

printf 'square 70 70 70 firmness 2000\nsquare 10 70 70 firmness 10005\nsquare 10 70 70 firmness 2001\nsquare 10 70 70 firmness 10005\n' > edge.txt
expect 0 --dessert edge.txt --particles 490 --steps 60 --views 0 <<'END'
Mould: edge.txt, 70 mm wide and 100 mm tall. Volume: 490 ml
Layer 1: 70 mm, 2,000 Pa, 343 ml
Layer 2: 10 mm, 10,005 Pa, 49 ml
Layer 3: 10 mm, 2,001 Pa, 49 ml
Layer 4: 10 mm, 10,005 Pa, 49 ml
490 particles, 60 steps of 1,456 us

Bounce   ██████████████████████▇▇▇▇▇▇▇▆▆▆▆▆▅▅▅▅▄▄▄▄▄▃▃▃▂▂▂▂▂▁▁▁▁▁ 75% to 100%
Sway     ▁▁▁▁▁▁▁▁▁▁▁▁▁▁▁▁▁▂▂▂▂▂▂▂▂▃▃▃▃▃▃▃▄▄▄▄▄▅▅▅▅▅▅▆▆▆▆▇▇▇▇▇████ 0% to 6%

Height   75% of the mould's
Lean     6% of the mould's height
Torn     0 of 490 particles
         layer 1: 0 of 343
         layer 2: 0 of 49
         layer 3: 0 of 49
         layer 4: 0 of 49
Grid     at most 12 blocks, with exactly the particles' mass in every step
Bits     9a8fa90e07c4a484

TOO EARLY TO TELL. It hasn't settled, so give it more --steps.
END

printf 'round 40 80 80 # the stem\rround 20 150 150\r\rround 30 80 80\r' > mac.txt
expect 0 --dessert mac.txt --firmness 12000 --drop 20 --particles 600 --views 0 <<'END'
Mould: mac.txt, 150 mm wide and 90 mm tall. Volume: 705 ml
Layer 1: 40 mm, 12,000 Pa, 201 ml
Layer 2: 20 mm, 12,000 Pa, 353 ml
Layer 3: 30 mm, 12,000 Pa, 151 ml
620 particles, 971 steps of 1,462 us

Bounce   ███▄▁▃▆▆▅▄▁▂▄▅▄▃▂▃▄▅▄▃▃▃▄▅▄▄▃▄▅▅▄▃▃▄▄▄▄▃▃▃▄▄▄▃▃▄▄▄▄▄▄▄▄▄ 82% to 100%
Sway     ▁▁▁▁▂▃▄▅▆▇█████████▇▇▇▆▅▅▅▅▄▄▄▄▅▅▅▆▆▇▇▇██████▇▇▇▆▆▆▅▅▅▅▅ 0% to 21%

Height   90% of the mould's
Lean     11% of the mould's height
Torn     0 of 620 particles
         layer 1: 0 of 176
         layer 2: 0 of 312
         layer 3: 0 of 132
Grid     at most 18 blocks, with exactly the particles' mass in every step
Bits     7ffd24a24e3725da

IT STANDS. Serve it proudly.
END
