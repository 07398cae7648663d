#!/bin/sh
# Expects that a jelly isn't said to stay up once an overhang has come down to the plate.
set -e

comes_down() {
  "$PROGRAM" "$@" --views 0 > out
  grep -qx 'IT TIPS OR DROOPS. An overhang comes down to the plate.' out || { cat out; exit 1; }
}

printf 'round 30 10 100\n' > bowl.txt
comes_down --dessert bowl.txt --firmness 60000 --particles 1200

printf 'round 50 80 80\nround 10 220 220\nround 50 80 80\n' > ledge.txt
comes_down --dessert ledge.txt --firmness 12000 --particles 900

comes_down mushroom --width 200 --height 100 --firmness 8000 --particles 1000
