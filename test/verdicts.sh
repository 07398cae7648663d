#!/bin/sh
# Expects exactly this output of moulds that slump, haven't settled or get no verdict at all.
set -e
. "$(dirname "$0")/helpers.sh"

expect 0 dome --firmness 1500 --particles 300 --views 0 <<'END'
Mould: dome, 140 mm wide and 80 mm tall. Firmness: 1,500 Pa
320 particles, 472 steps of 2,774 us

Bounce   ██▇▅▂▁▁▁▁▁▂▂▁▁▁▁▁▁▁▁▁▁▁▁▁▁▁▁▁▁▁▁▁▁▁▁▁▁▁▁▁▁▁▁▁▁▁▁▁▁▁▁▁▁▁▁ 61% to 100%
Sway     ▁▁▂▄▅▆███████▇▆▆▅▅▅▅▅▅▆▆▇▇▇▇▇▇▇▇▇▆▆▆▆▆▆▆▆▆▆▆▇▇▇▇▇▇▇▆▆▆▆▆ 0% to 13%

Height   64% of the mould's
Lean     9% of the mould's height
Torn     6 of 320 particles
First    tear in step 49, at 0.135 s, 20 mm up and 22 mm out
Grid     at most 17 blocks, with exactly the particles' mass in every step
Bits     413192c24e537e24

IT SLUMPS. It can't carry its own weight.
END

expect 0 ring --drop 400 --particles 440 --views 2 <<'END'
Mould: ring, 200 mm wide and 70 mm tall. Firmness: 5,000 Pa
472 particles, 1,125 steps of 1,316 us

At 0.000 s
                   ....:::::::.................:::::::....
                   .:::+ooo+++:::::::::::::::::+++ooo+:::.
                   .+++oooOOOOooo+++++++++++oooOOOOooo+++.
                ....ooooOOO@@@oooo+++++++++oooo@@@OOOoooo....
                .:::ooooOOO@@@ooooooooooooooooo@@@OOOoooo:::.
                .:::ooooOOO@@@OOOoooooooooooOOO@@@OOOoooo:::.
                :+++ooooOOO@@@OOOOoooooooooOOOO@@@OOOoooo+++:
                :+++oooOOOO@@@@@@OOOOoooOOOO@@@@@@OOOOooo+++:
                :+++OOOO@@@@@@@@@@OOOoooOOO@@@@@@@@@@OOOO+++:
(in the air)

At 1.480 s
                xxxx   xxxx                          xxxxx
   xxxx  xxxxxxxxxxxxxxxxxxxx  xxxx  xxxxxxxxxxxxxxxxxxxxxxxxxxxxxxxxxxx
xxxxxxxxxxxxxxxxxxxxxxxxxxxxx:xxxxxx.xxxxxxxxxxxxxxxxxxxxxxxxxxxxxxxxxxxxxxxx
xxxxxxxxxxxxxxxxxxxxxxxxxxxxx+xxxxxx.xxxxxxxxxxxxxxxxxxxxxxxxxxxxxxxxxxxxxxxx
===============================^=============================================

Bounce   ███████████▅▂▂▁▁▁▁▁▁▁▁▁▁▁▁▁▁▁▁▁▁▁▁▁▁▁▁▁▁▁▁▁▁▁▁▁▁▁▁▁▁▁▁▁▁ 34% to 100%
Sway     ▁▁▁▁▁▁▁▁▁▁▁▁▃▅▆▇████████████████████████████████████████ 0% to 11%

Height   34% of the mould's
Lean     10% of the mould's height
Torn     412 of 472 particles
First    tear in step 226, at 0.297 s, 7 mm up and 99 mm out
Grid     at most 21 blocks, with exactly the particles' mass in every step
Bits     fdba29d7b85c2ca4

IT SLUMPS AND TEARS. Serve it in a bowl, and call it a trifle.
END

# This one has kept its shape, but is still bouncing.
expect 0 cube --width 30 --height 30 --firmness 200000 --drop 1600 --particles 100 --views 0 <<'END'
Mould: cube, 30 mm wide and 30 mm tall. Firmness: 200,000 Pa
125 particles, 5,962 steps of 227 us

Bounce   █████████████████████████▅▂▁▁▁▁▁▁▂▂▂▂▂▂▁▁▁▁▁▁▁▁▁▁▁▁▁▁▁▁▆ 93% to 100%
Sway     ▁▁▁▁▁▁▁▁▁▁▁▁▁▁▁▁▁▁▁▁▁▁▁▁▂▄▅▆▆▇▇▇███████████████████████▁ 0% to 15%

Height   94% of the mould's
Lean     0% of the mould's height
Torn     0 of 125 particles
Grid     at most 12 blocks, with exactly the particles' mass in every step
Bits     4bcc93ed4a069e2f

TOO EARLY TO TELL. It hasn't settled, so give it more --steps.
END

expect 3 cube --particles 512 --step 8000us --views 0 <<'END'
Mould: cube, 100 mm wide and 100 mm tall. Firmness: 5,000 Pa
512 particles, 183 steps of 8,000 us
END
has err 'overflow in step 3'

is_refused 'enough particles' tower --particles 30 --views 0
