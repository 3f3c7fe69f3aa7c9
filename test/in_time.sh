#!/bin/sh
# Orders whose search runs up against its limit of work. Each gets so many seconds of processor time,
# since other scripts run beside this one. The scripts in slow/ hold more orders to the clock.
set -eu

check() {
  seconds=$1 wanted=$2
  shift 2
  code=0
  (ulimit -t "$seconds" && exec "$PROGRAM" "$@" --replace) > summary 2> message || code=$?
  [ "$code" = "$wanted" ] || { echo "$*: exit code $code, with $seconds seconds"; exit 1; }
}

# Twice the ten seconds that blanks may add, to allow for a slow machine.
for count in 51 52; do
  check 20 1 -s 40x40 -l hard --seed 3 --blank $count
  grep -q "Try a smaller --blank" message
done

check 30 0 -t 10,20 --seed 5
check 30 0 -t 12,24 --seed 5
