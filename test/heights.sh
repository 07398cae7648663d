#!/bin/sh
# Expects a soft slab that has spread to be given its true height, and the verdict that goes with it.
set -e

# Takes the percentage and the verdict that are expected, and then the arguments.
rests_at() {
  height=$1
  verdict=$2
  shift 2
  "$PROGRAM" "$@" --views 0 > out
  grep -qx "Height   $height of the mould's" out && grep -q "^IT $verdict\." out || { cat out; exit 1; }
}

rests_at 89% STANDS cube --width 300 --height 20 --firmness 700
rests_at 80% SAGS dome --width 300 --height 20 --firmness 400
