#!/bin/sh
# Times a cook's afternoon of trials, and checks that each prints exactly what it did before.
#
#     PROGRAM=./jelly slow/afternoon.sh [--threads 1]
set -e

options="$*"
now() { date +%s%3N; }
began=$(now)

# Each line has the checksum of a trial's output, and then its arguments.
while read -r expected arguments; do
  started=$(now)
  actual=$("$PROGRAM" $arguments $options | cksum | cut -d ' ' -f 1)
  printf '%7d ms  %s\n' $(($(now) - started)) "$arguments"
  [ "$actual" = "$expected" ] || { echo "its output has changed"; exit 1; }
done <<TRIALS
2521742128 dome --firmness 1000
855525448 dome --firmness 5000
56748228 dome --firmness 30000
3821468328 ring --firmness 1000
2986140650 ring --firmness 5000
2419925517 ring --firmness 30000
2734317983 cube --firmness 1000
4085877376 cube --firmness 5000
2516123628 cube --firmness 30000
49773971 tiers --firmness 1000
2437717953 tiers --firmness 5000
2177698292 tiers --firmness 30000
3206836758 tower --firmness 1000
2517068177 tower --firmness 5000
4037873521 tower --firmness 30000
1453398349 mushroom --firmness 1000
3115262558 mushroom --firmness 5000
3839694464 mushroom --firmness 30000
1162239170 ring --drop 400
3389298544 tiers --particles 200000 --steps 1000
TRIALS

printf '%7d ms  in all\n' $(($(now) - began))
