#!/bin/sh
# Runs desserts from start to finish, and expects exactly this output on any number of threads.
set -e

# Takes the exit code and some of the errors that are expected, then the file's name and its
# contents, and then other arguments. The output that's expected is on standard input.
expect() {
  expected_code=$1
  words=$2
  file=$3
  printf "$4" > "$file"
  shift 4
  cat > expected
  for threads in 1 3 16; do
    code=0
    "$PROGRAM" --dessert "$file" "$@" --threads $threads > out 2> err || code=$?
    [ $code = "$expected_code" ] || { echo "$file $* exited with $code"; cat err; exit 1; }
    diff expected out
    [ -z "$words" ] || grep -q -e "$words" err || { echo "expected $words"; cat err; exit 1; }
  done
}

expect 0 '' block.txt '# a plain block\n\nsquare\t100  100 100   # one litre\n' \
  --particles 216 --views 1 <<'END'
Mould: block.txt, 100 mm wide and 100 mm tall. Volume: 1,000 ml
Layer 1: 100 mm, 5,000 Pa, 1,000 ml
216 particles, 539 steps of 2,710 us

At 1.460 s
                         .::::......
                         :@@@@@@@@@OOOOoooooooooooooo:
                         :@@@@@@@@@@@@@@@@@@@@@@@@@@@o
                         @@@@@@@@@@@@@@@@@@@@@@@@@@@@o
                         @@@@@@@@@@@@@@@@@@@@@@@@@@@@o
                        o@@@@@@@@@@@@@@@@@@@@@@@@@@@@O
                        O@@@@@@@@O@@@@O@@@@@@@@@@@@@@@
                       +@@@@@@@@@@@@@@@@@@@@@@@@@@@@@@.
                       o@@@@o@@@@+@@@@+@@@@o@@@@@O@@@@.
                      +@@@@@@@@@@@@@@@O@@@@o@@@@@@@@@@.
                      o@@@@o@@@@o@@@@@@@@@@o@@@@O@@@@@.
                      @@@@@O@@@@O@@@@@@@@@@@@@@@@@@@@@.
                      O@@@@o@@@@+@@@@+@@@@oO@@@@+@@@@:.
====================================^========================================

Bounce   ██▅▂▁▂▄▅▄▃▂▁▂▃▄▄▃▂▂▃▃▄▃▃▂▂▃▃▃▃▃▂▂▃▃▃▃▃▃▃▃▃▃▃▃▃▃▃▃▃▃▃▃▃▃▃ 81% to 100%
Sway     ▁▁▂▄▅▇██████▇▆▅▄▃▂▂▁▁▁▁▂▃▃▄▅▆▆▇▇▇▇▆▆▅▅▄▃▃▂▂▂▂▂▃▃▃▄▄▅▅▆▆▆ 0% to 12%

Height   86% of the mould's
Lean     2% of the mould's height
Torn     0 of 216 particles
         layer 1: 0 of 216
Grid     at most 8 blocks, with exactly the particles' mass in every step
Bits     082f28d74fc95c8b

IT SAGS. It stays up, but it has lost some of its shape.
END

expect 0 '' tower.txt 'round 90 80 70 firmness 40000\nround 90 70 60\n' \
  --firmness 8000 --particles 460 --views 0 <<'END'
Mould: tower.txt, 80 mm wide and 180 mm tall. Volume: 697 ml
Layer 1: 90 mm, 40,000 Pa, 398 ml
Layer 2: 90 mm, 8,000 Pa, 299 ml
468 particles, 1,864 steps of 1,045 us

Bounce   █▆▁▅█▅▁▃▆▅▁▂▆▅▂▃▆▆▃▃▆▆▄▄▆▆▄▄▅▆▄▄▅▆▅▄▅▆▅▄▄▅▄▃▄▅▄▃▄▅▄▄▄▅▅▄ 91% to 100%
Sway     ▁▂▃▄▆▇▇███████▇▇▇▆▅▄▄▃▂▂▁▁▁▁▁▁▁▁▁▂▂▃▃▄▄▅▅▆▆▆▆▇▇▇▇▆▆▆▅▅▅▄ -2% to 17%

Height   95% of the mould's
Lean     7% of the mould's height
Torn     0 of 468 particles
         layer 1: 0 of 280
         layer 2: 0 of 188
Grid     at most 16 blocks, with exactly the particles' mass in every step
Bits     f76cde77bd4dd266

IT STANDS. Serve it proudly.
END

expect 0 '' tower.txt 'round 90 80 70\nround 90 70 60 firmness 40000\n' \
  --firmness 8000 --particles 460 --views 0 <<'END'
Mould: tower.txt, 80 mm wide and 180 mm tall. Volume: 697 ml
Layer 1: 90 mm, 8,000 Pa, 398 ml
Layer 2: 90 mm, 40,000 Pa, 299 ml
468 particles, 1,864 steps of 1,045 us

Bounce   ███▇████▇▇▇▆▆▅▄▃▁▁▁▁▁▁▁▁▁▁▁▁▁▁▁▁▁▁▁▁▁▁▁▁▁▁▁▁▁▁▁▁▁▁▁▁▁▁▁▁ 8% to 100%
Sway     ▁▁▁▁▁▂▂▃▃▃▄▅▆▆▇█████████████████████████████████████████ 0% to 92%

Height   11% of the mould's
Lean     90% of the mould's height
Torn     7 of 468 particles
         layer 1: 7 of 280
         layer 2: 0 of 188
First    tear in step 289, at 0.302 s, 17 mm up and 34 mm out, in layer 1
Grid     at most 18 blocks, with exactly the particles' mass in every step
Bits     353754dbd1c62308

IT TOPPLES. Make it firmer, shorter or wider.
END

expect 0 '' crown.txt 'round 40 160 140 firmness 12000 hole 50\nsquare 40 90 90\nround 40 80 0 firmness 2000\n' \
  --particles 420 --views 0 <<'END'
Mould: crown.txt, 160 mm wide and 120 mm tall. Volume: 1,020 ml
Layer 1: 40 mm, 12,000 Pa, 629 ml
Layer 2: 40 mm, 5,000 Pa, 324 ml
Layer 3: 40 mm, 2,000 Pa, 67 ml
388 particles, 892 steps of 1,791 us

Bounce   █▆▁▁▇▇▄▂▄▆▅▃▃▅▅▄▄▄▄▄▄▄▄▄▄▄▄▄▄▄▄▄▄▄▄▄▄▄▄▄▄▄▄▄▄▄▄▄▄▄▄▄▄▄▄▄ 90% to 100%
Sway     ▄▅▇██▅▂▁▁▂▄▅▆▇▆▅▄▃▂▂▃▄▅▅▅▅▄▄▃▃▃▄▄▅▅▅▄▄▄▄▄▄▄▄▄▄▄▄▄▄▄▄▄▄▄▄ -4% to 6%

Height   94% of the mould's
Lean     0% of the mould's height
Torn     0 of 388 particles
         layer 1: 0 of 260
         layer 2: 0 of 108
         layer 3: 0 of 20
Grid     at most 16 blocks, with exactly the particles' mass in every step
Bits     a3ea4175cb78f2d5

IT STANDS. Serve it proudly.
END

expect 3 '1045us' tower.txt 'round 90 80 70 firmness 40000\nround 90 70 60\n' \
  --firmness 8000 --particles 460 --step 2600us --views 0 <<'END'
Mould: tower.txt, 80 mm wide and 180 mm tall. Volume: 697 ml
Layer 1: 90 mm, 40,000 Pa, 398 ml
Layer 2: 90 mm, 8,000 Pa, 299 ml
468 particles, 750 steps of 2,600 us
END

expect 2 'line 4' ring.txt '# the top would fall through\nround 40 160 160 hole 60\n\nround 40 60 80\n' \
  < /dev/null

expect 2 'line 2' glazed.txt 'square 50 100 100\nsquare 1 100 100 firmness 30000\nsquare 49 100 100\n' \
  --particles 1000 < /dev/null

expect 2 '--dessert' block.txt 'square 100 100 100\n' \
  --height 120 < /dev/null
