#!/bin/sh
# Expects that a dessert isn't said to stay up once an overhang has come down to the plate.
set -e

# Takes the dessert's layers, and then other arguments.
comes_down() {
  printf "$1" > own.txt
  shift
  "$PROGRAM" --dessert own.txt "$@" --views 0 > out
  grep -qx 'IT TIPS OR DROOPS. An overhang comes down to the plate.' out || { cat out; exit 1; }
}

comes_down 'round 30 10 100\n' --firmness 60000 --particles 1200
comes_down 'round 50 80 80\nround 10 220 220\nround 50 80 80\n' --firmness 12000 --particles 900
