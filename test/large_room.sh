#!/bin/sh
# Orders that are hard to fill, or to keep easy, in the largest room. Each takes about half a minute.
set -eu

make() {
  timeout 150 "$PROGRAM" "$@" --size 40x40 > /dev/null || { echo "$*: exit code $?"; exit 1; }
}

make --tables 11 --seed 1 --out elevens &
elevens=$!
make --tables 2 --level easy --seed 1 --out twos &
twos=$!

failed=0
wait $elevens || failed=1
wait $twos || failed=1
exit $failed
