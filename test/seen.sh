#!/bin/sh
# Expects a jelly that's said to topple, though it ended upright, to name the moment when it had.
set -e
. "$(dirname "$0")/helpers.sh"

# Takes the step and the time that are expected, and then the arguments. A run that ends at that step
# has to give the same height and lean, and names no moment, since that's how it ends.
seen() {
  step=$1
  time=$2
  shift 2
  "$PROGRAM" "$@" --views 0 --threads 3 > out
  cat out
  grep -A 1 '^Lean' out | grep -qx "Seen     toppled in step $step, at $time s"

  arguments=$(echo "$*" | sed 's/ --steps [0-9]*//')
  "$PROGRAM" $arguments --views 0 --threads 1 --steps "$(echo "$step" | tr -d ,)" > short
  [ "$(grep -E '^(Height|Lean|Seen|IT )' short)" = "$(grep -E '^(Height|Lean|IT )' out)" ]
}

seen 167 0.319 cube --firmness 12000 --nudge 600 --particles 343
expect 0 cube --firmness 12000 --nudge 600 --particles 343 --views 0 <<'END'
Mould: cube, 100 mm wide and 100 mm tall. Firmness: 12,000 Pa
343 particles, 763 steps of 1,914 us

Bounce   ██▇▆▆▅▅▄▃▃▂▂▂▁▁▁▁▁▁▁▁▁▁▁▂▂▃▃▄▄▅▅▆▇▇▇▇▇▇▇▇▇▇▇▇▇▇▇▇▇▆▆▆▆▆▆ 66% to 100%
Sway     ▁▁▂▄▅▆▆▇▇▇████████████████▇▇▇▆▆▅▄▄▃▂▂▁▁▁▁▁▁▁▁▂▂▃▃▃▄▄▄▄▄▄ -1% to 69%

Height   71% of the mould's
Lean     65% of the mould's height
Seen     toppled in step 167, at 0.319 s
Torn     0 of 343 particles
Grid     at most 12 blocks, with exactly the particles' mass in every step
Bits     de65be19e81a8232

IT TOPPLES. Make it firmer, shorter or wider.
END

# This one is still rolling, and would otherwise be said to slump.
seen 2,004 0.651 dome --width 30 --height 30 --firmness 50000 --nudge 4200 --particles 64
expect 0 dome --width 30 --height 30 --firmness 50000 --nudge 4200 --particles 64 --views 0 <<'END'
Mould: dome, 30 mm wide and 30 mm tall. Firmness: 50,000 Pa
69 particles, 2,505 steps of 325 us

Bounce   ▇▇▇▂▁▁▁▂▆▇█▇▅▁▁▁▃▇█▇▄▁▁▁▁▁▂▆██▆▄▂▁▁▁▁▁▁▂▆███▆▄▂▁▁▁▁▁▁▁▁▁ 0% to 116%
Sway     ▄▅▆█▇▄▁▁▂▃▅▆▇█▅▂▁▂▅▇███▇▄▂▁▂▄▆▇████▇▆▄▁▁▁▃▅▇█████▇▅▄▃▂▁▁ -104% to 106%

Height   75% of the mould's
Lean     85% of the mould's height
Seen     toppled in step 2,004, at 0.651 s
Torn     0 of 69 particles
Grid     at most 14 blocks, with exactly the particles' mass in every step
Bits     319e88c4f2c28e8b

IT TOPPLES. Make it firmer, shorter or wider.
END

# In a run this long, the fall comes between two readings.
seen 160 0.306 cube --firmness 12000 --nudge 600 --particles 343 --steps 23000
