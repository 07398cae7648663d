#!/bin/sh
# Expects a soft slab that has spread to be given its true height, and the verdict that goes with it.
set -e
. "$(dirname "$0")/helpers.sh"

# Takes the percentage and the verdict that are expected, and then the arguments.
rests_at() {
  height=$1
  verdict=$2
  shift 2
  run 0 "$@" --views 0
  has out "^Height   $height of the mould's$"
  has out "^IT $verdict\."
}

rests_at 89% STANDS cube --width 300 --height 20 --firmness 700
rests_at 80% SAGS dome --width 300 --height 20 --firmness 400

expect 0 cube --width 120 --height 20 --firmness 700 --particles 2304 --views 0 <<'END'
Mould: cube, 120 mm wide and 20 mm tall. Firmness: 700 Pa
2,304 particles, 383 steps of 1,755 us

Bounce   ███▆▄▃▂▁▁▁▁▁▁▁▁▂▂▂▂▂▂▂▁▁▁▁▁▁▁▁▁▂▂▂▂▂▂▁▁▁▁▁▁▁▁▁▁▂▂▂▂▁▁▁▁▁ 76% to 100%
Sway     ▁▁▂▄▆███████▇▇▆▆▆▅▅▅▅▅▅▅▅▆▆▆▆▆▆▆▆▆▆▆▆▆▆▆▆▆▆▆▆▆▆▆▆▆▆▆▆▆▆▆ 0% to 13%

Height   79% of the mould's
Lean     8% of the mould's height
Torn     0 of 2,304 particles
Grid     at most 50 blocks, with exactly the particles' mass in every step
Bits     eb18b200de3608aa

IT SAGS. It stays up, but it has lost some of its shape.
END
