#!/bin/sh
# Expects exactly this output of jellies that tear, on any number of threads, and that the step
# that's named for the first tear is really the first.
set -e
. "$(dirname "$0")/helpers.sh"

# Ends the run at the step that's named, and then at the one before, on other numbers of threads.
is_first() {
  echo "$*"
  line=$("$PROGRAM" "$@" --views 0 --threads 1 | grep '^First')
  step=$(echo "$line" | sed 's/.* step \([0-9,]*\), at .*/\1/' | tr -d ,)

  "$PROGRAM" "$@" --steps "$step" --threads 3 > out
  grep -q '^Torn     [1-9]' out
  [ "$(grep '^First' out)" = "$line" ]

  "$PROGRAM" "$@" --steps $((step - 1)) --threads 2 > out
  grep -q '^Torn     0 of' out
  if grep '^First' out; then exit 1; fi
}

printf 'round 40 110 100 firmness 12000\nround 90 50 40 firmness 1200\n' > spire.txt

expect 0 cube --firmness 3000 --particles 343 --views 0 <<'END'
Mould: cube, 100 mm wide and 100 mm tall. Firmness: 3,000 Pa
343 particles, 595 steps of 2,457 us

Bounce   ██▆▃▁▁▁▂▃▂▂▁▁▁▂▂▂▁▁▁▂▂▂▂▁▁▁▂▂▂▂▁▁▁▂▂▂▂▁▁▁▂▂▂▁▁▁▁▁▂▁▁▁▁▁▁ 70% to 100%
Sway     ▁▁▂▃▄▆▇██████▇▆▆▅▅▄▄▄▄▅▅▆▆▇▇█████▇▇▆▆▅▅▅▅▅▅▆▆▆▇▇▇▇▇▇▇▇▇▆ 0% to 14%

Height   74% of the mould's
Lean     9% of the mould's height
Torn     8 of 343 particles
First    tear in step 54, at 0.132 s, 21 mm up and 29 mm out
Grid     at most 13 blocks, with exactly the particles' mass in every step
Bits     8d88518169ea5366

IT TEARS. Make it firmer, or turn it out more gently.
END

expect 0 cube --firmness 3000 --particles 343 --steps 53 --views 0 <<'END'
Mould: cube, 100 mm wide and 100 mm tall. Firmness: 3,000 Pa
343 particles, 53 steps of 2,457 us

Bounce   ████████████████▇▇▇▇▇▆▆▆▆▅▅▅▄▄▄▄▃▃▃▃▂▂▂▂▂▁▁▁▁▁▁▁▁▁▁▁▁▁ 70% to 100%
Sway     ▁▁▁▁▁▁▁▁▁▁▁▁▁▁▁▂▂▂▂▂▂▂▃▃▃▃▃▃▄▄▄▄▄▅▅▅▅▅▅▆▆▆▆▆▇▇▇▇▇█████ 0% to 9%

Height   70% of the mould's
Lean     9% of the mould's height
Torn     0 of 343 particles
Grid     at most 12 blocks, with exactly the particles' mass in every step
Bits     0347db5a79dbd581

TOO EARLY TO TELL. It hasn't settled, so give it more --steps.
END

expect 0 cube --firmness 3000 --particles 343 --steps 54 --views 0 <<'END'
Mould: cube, 100 mm wide and 100 mm tall. Firmness: 3,000 Pa
343 particles, 54 steps of 2,457 us

Bounce   ████████████████▇▇▇▇▇▆▆▆▆▅▅▅▄▄▄▄▃▃▃▃▂▂▂▂▂▁▁▁▁▁▁▁▁▁▁▁▁▁▁ 70% to 100%
Sway     ▁▁▁▁▁▁▁▁▁▁▁▁▁▁▁▂▂▂▂▂▂▂▃▃▃▃▃▃▄▄▄▄▄▄▅▅▅▅▅▆▆▆▆▆▇▇▇▇▇██████ 0% to 10%

Height   70% of the mould's
Lean     10% of the mould's height
Torn     1 of 343 particles
First    tear in step 54, at 0.132 s, 21 mm up and 29 mm out
Grid     at most 12 blocks, with exactly the particles' mass in every step
Bits     40eb9f2ce749dc58

TOO EARLY TO TELL. It hasn't settled, so give it more --steps.
END

expect 0 --dessert spire.txt --particles 400 --views 0 <<'END'
Mould: spire.txt, 110 mm wide and 130 mm tall. Volume: 490 ml
Layer 1: 40 mm, 12,000 Pa, 347 ml
Layer 2: 90 mm, 1,200 Pa, 144 ml
392 particles, 1,193 steps of 1,392 us

Bounce   ██▄▁▁▂▂▂▁▁▁▂▂▂▁▁▁▂▂▁▁▁▁▁▁▁▁▁▁▁▁▁▁▁▁▁▁▁▁▁▁▁▁▁▁▁▁▁▁▁▁▁▁▁▁▁ 75% to 100%
Sway     ▁▁▂▃▄▅▆▅▅▅▅▅▅▆▆▆▆▆▆▆▆▆▇▇▇▇▇▇▇▇▇▇▇▇▇▇▇███████████████████ 0% to 21%

Height   76% of the mould's
Lean     19% of the mould's height
Torn     2 of 392 particles
         layer 1: 0 of 288
         layer 2: 2 of 104
First    tear in step 178, at 0.247 s, 81 mm up and 17 mm out, in layer 2
Grid     at most 20 blocks, with exactly the particles' mass in every step
Bits     b20e2a5ce86a595d

IT CRACKS. It stays up, but it has started to tear.
END

expect 0 tiers --width 150 --height 170 --firmness 3000 --particles 300 --views 0 <<'END'
Mould: tiers, 150 mm wide and 170 mm tall. Firmness: 3,000 Pa
318 particles, 778 steps of 2,436 us

Bounce   ██▆▂▁▁▂▂▂▂▁▁▁▂▂▂▁▁▁▂▂▂▂▁▁▂▂▂▂▁▁▂▂▂▂▂▂▂▂▂▂▂▁▂▂▂▂▂▂▂▂▂▂▂▂▂ 69% to 100%
Sway     ▁▁▂▃▄▅▇█████▇▇▆▆▆▅▆▆▆▇▇▇████▇▇▇▇▆▆▆▆▆▇▇▇▇▇▇▇▇▇▇▇▇▇▇▇▇▇▇▇ 0% to 14%

Height   73% of the mould's
Lean     11% of the mould's height
Torn     4 of 318 particles
First    tear in step 65, at 0.158 s, 26 mm up and 0 mm out
Grid     at most 14 blocks, with exactly the particles' mass in every step
Bits     a1fd5a10214df0e2

IT CRACKS. It stays up, but it has started to tear.
END

expect 0 mushroom --width 100 --height 130 --firmness 9000 --particles 300 --views 0 <<'END'
Mould: mushroom, 100 mm wide and 130 mm tall. Firmness: 9,000 Pa
307 particles, 1,073 steps of 1,547 us

Bounce   ██▇▇▇▇▇▇▇▆▆▅▄▃▂▁▁▁▁▁▁▁▁▁▁▁▁▁▁▁▁▁▁▁▁▁▁▁▁▁▁▁▁▁▁▁▁▁▁▁▁▁▁▁▁▁ 15% to 100%
Sway     ▁▁▁▁▁▂▂▃▃▄▅▆▇▇██████████████████████████████████████████ 0% to 86%

Height   20% of the mould's
Lean     84% of the mould's height
Torn     1 of 307 particles
First    tear in step 378, at 0.584 s, 89 mm up and 33 mm out
Grid     at most 16 blocks, with exactly the particles' mass in every step
Bits     20924499122211bc

IT TOPPLES. Make it firmer, shorter or wider.
END

is_first --dessert spire.txt --particles 400
is_first mushroom --width 100 --height 130 --firmness 9000 --particles 300

# Each of these has several particles that tear first together.
is_first cube --firmness 1000 --particles 512 --nudge 0
is_first ring --particles 1200 --drop 400

# This one has been shared out again several times by then, and its step has a comma.
is_first tiers --particles 1000 --nudge 5000 --drop 1000
[ "$line" = 'First    tear in step 1,073, at 0.457 s, 16 mm up and 69 mm out' ]

# A length has none.
is_first cube --width 4000 --height 4000 --firmness 20000 --particles 343
[ "$line" = 'First    tear in step 33, at 0.573 s, 857 mm up and 2424 mm out' ]

# A run that tears and is then stopped has no such line.
runaway='cube --particles 343 --firmness 300 --drop 50 --step 6ms'
"$PROGRAM" $runaway --steps 22 | grep -q '^First    tear in step 21,'
code=0
"$PROGRAM" $runaway > out 2>&1 || code=$?
[ $code = 3 ]
if grep 'First' out; then exit 1; fi
