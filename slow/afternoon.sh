#!/bin/sh
# Times a cook's afternoon of trials, and checks that each prints exactly what it did before.
#
#     PROGRAM=./jelly slow/afternoon.sh [--threads 1]
set -e

options="$*"
now() { date +%s%3N; }
began=$(now)

# Each line has the checksum of a trial's output, and then its arguments.
while read -r expected arguments; do
  started=$(now)
  actual=$("$PROGRAM" $arguments $options | cksum | cut -d ' ' -f 1)
  printf '%7d ms  %s\n' $(($(now) - started)) "$arguments"
  [ "$actual" = "$expected" ] || { echo "its output has changed"; exit 1; }
done <<TRIALS
2489811127 dome --firmness 1000
1850094660 dome --firmness 5000
2597028887 dome --firmness 30000
2349713609 ring --firmness 1000
61895310 ring --firmness 5000
626089495 ring --firmness 30000
2843212507 cube --firmness 1000
821829022 cube --firmness 5000
2692885057 cube --firmness 30000
1765797426 tiers --firmness 1000
1723089463 tiers --firmness 5000
2683153275 tiers --firmness 30000
2782604222 tower --firmness 1000
3875628191 tower --firmness 5000
1433720744 tower --firmness 30000
1469315013 mushroom --firmness 1000
4107268924 mushroom --firmness 5000
2693488471 mushroom --firmness 30000
1029016865 ring --drop 400
1429348596 tiers --particles 200000 --steps 1000
TRIALS

printf '%7d ms  in all\n' $(($(now) - began))
