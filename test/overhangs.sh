#!/bin/sh
# Expects that a jelly isn't said to stay up once an overhang has come down to the plate.
set -e
. "$(dirname "$0")/helpers.sh"

printf 'round 30 10 100\n' > bowl.txt
expect 0 --dessert bowl.txt --firmness 60000 --particles 1200 --views 0 <<'END'
Mould: bowl.txt, 100 mm wide and 30 mm tall. Volume: 87 ml
Layer 1: 30 mm, 60,000 Pa, 87 ml
1,164 particles, 1,893 steps of 430 us

Bounce   ██▇▃▄█▇▇▆▂▂▅▅▅▃▁▃▄▃▃▁▂▄▄▄▃▄▅▆▆▅▄▅▆▆▆▅▅▆▆▆▅▄▄▅▅▄▃▃▃▃▂▂▂▃▃ 86% to 100%
Sway     ▁▁▁▁▂▃▄▅▅▆▇▇▇▇████████▇▇▆▆▆▅▅▅▄▄▄▄▄▄▄▄▄▄▄▅▅▅▆▆▇▇▇███████ 0% to 41%

Height   90% of the mould's
Lean     23% of the mould's height
Torn     0 of 1,164 particles
         layer 1: 0 of 1,164
Grid     at most 35 blocks, with exactly the particles' mass in every step
Bits     1c1aca8d37470ec0

IT TIPS OR DROOPS. An overhang comes down to the plate.
END

printf 'round 50 80 80\nround 10 220 220\nround 50 80 80\n' > ledge.txt
expect 0 --dessert ledge.txt --firmness 12000 --particles 900 --views 0 <<'END'
Mould: ledge.txt, 220 mm wide and 110 mm tall. Volume: 883 ml
Layer 1: 50 mm, 12,000 Pa, 251 ml
Layer 2: 10 mm, 12,000 Pa, 380 ml
Layer 3: 50 mm, 12,000 Pa, 251 ml
904 particles, 1,127 steps of 1,358 us

Bounce   █▇▃▁▂▄▄▃▂▂▃▄▃▃▃▃▄▄▃▃▃▄▃▃▃▃▃▃▃▃▃▃▃▃▃▃▃▃▃▃▃▃▃▃▃▃▃▃▃▃▃▃▃▃▃▃ 88% to 100%
Sway     ▁▁▂▄▆██████▇▅▄▃▃▃▂▂▂▂▃▃▄▄▄▄▄▄▄▄▄▄▄▄▄▄▄▄▄▄▄▄▄▄▄▄▄▄▄▄▄▄▄▄▄ 0% to 12%

Height   92% of the mould's
Lean     6% of the mould's height
Torn     0 of 904 particles
         layer 1: 0 of 260
         layer 2: 0 of 384
         layer 3: 0 of 260
Grid     at most 34 blocks, with exactly the particles' mass in every step
Bits     599366ae49755ad2

IT TIPS OR DROOPS. An overhang comes down to the plate.
END

run 0 mushroom --width 200 --height 100 --firmness 8000 --particles 1000 --views 0
has out '^IT TIPS OR DROOPS\. An overhang comes down to the plate\.$'

# This one would otherwise be said to crack.
expect 0 mushroom --width 100 --height 60 --firmness 4000 --particles 400 --views 0 <<'END'
Mould: mushroom, 100 mm wide and 60 mm tall. Firmness: 4,000 Pa
448 particles, 719 steps of 1,583 us

Bounce   ██▆▃▁▁▂▃▄▃▂▁▁▁▂▂▂▁▁▁▂▂▂▂▂▁▂▂▂▂▂▂▁▂▂▂▂▂▁▁▁▂▂▂▁▁▁▂▂▂▂▂▂▂▂▂ 75% to 100%
Sway     ▁▁▁▂▃▄▅▆▆▇▇█████████▇▇▇▆▆▆▆▆▆▆▆▆▆▆▆▇▇▇▇████████▇▇▇▇▇▇▆▆▆ 0% to 28%

Height   79% of the mould's
Lean     20% of the mould's height
Torn     2 of 448 particles
First    tear in step 145, at 0.229 s, 11 mm up and 17 mm out
Grid     at most 18 blocks, with exactly the particles' mass in every step
Bits     e5eac8f352675d40

IT TIPS OR DROOPS. An overhang comes down to the plate.
END
