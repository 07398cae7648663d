#!/bin/sh
# Expects a dessert's file that never ends to be refused without being read to its end.
set -e

is_too_large() {
  code=0
  timeout 20 "$PROGRAM" --dessert "$1" > out 2> err || code=$?
  [ $code = 2 ] && [ ! -s out ] && grep -q 'too large' err || { echo "$1 gave $code"; cat err; exit 1; }
}

# This pipe stays open, so a reader that waited for its end would time out. Unlike one that's really
# endless, it can't use up the machine's memory if this test fails.
mkfifo pipe
(head -c 2000000 /dev/zero || true; exec sleep 30) > pipe &
writer=$!
trap 'kill $writer 2> /dev/null || true' EXIT
is_too_large pipe

is_too_large /dev/zero
