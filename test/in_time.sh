#!/bin/sh
# Orders that took minutes before the searches had limits on their work. The limits decide what each
# one answers, so the answer shows on any machine whether a long wait has come back.
#
# Each also gets about three times the processor time that it needs. The scripts in slow/ hold more
# orders to the clock.
set -eu

fail() { echo "$1"; exit 1; }

# The limits below suit an optimized build that takes a third of a second over this order. A slower
# build or machine gets more in proportion, and an unoptimized build is about three times slower.
"$PROGRAM" -s 40x40 -l hard --seed 3 > /dev/null
times > spent
percent=$(awk -F '[ms]' 'NR == 2 { print int(300 * (60 * $1 + $2)) }' spent)
[ "$percent" -ge 100 ] || percent=100

# Runs an order in a new folder, and stays there.
check() {
  seconds=$(($1 * percent / 100)) wanted=$2
  shift 2
  cd "$(mktemp -d ./order.XXXXXX)"
  code=0
  (ulimit -t "$seconds" && exec "$PROGRAM" "$@") > summary 2> message || code=$?
  [ "$code" = "$wanted" ] || fail "$*: exit code $code, with $seconds seconds"
}

# With no limit, the search goes on until it finds 51 blanks, and is slow to give up on 52.
check_blanks() {
  check 20 1 -s 40x40 -l hard --seed 3 --blank "$1"
  grep -q "Try a smaller --blank" message || fail "--blank $1: $(cat message)"
}

# Without the detour through smaller rooms, these get other halls.
check_pair() {
  check 30 0 -t "$1" --seed 5
  grep -qx "Hall 5: $2" summary || fail "-t $1 got another hall: $(cat summary)"
}

running=
start() { "$@" & running="$running $!"; }

start check_blanks 51
start check_blanks 52
start check_pair 10,20 "16 tables, 2 pillars, 2 alcoves and 1 pinwheel"
start check_pair 12,24 "17 tables, 1 pillar, 4 alcoves and 1 pinwheel"

failed=0
for job in $running; do wait "$job" || failed=1; done
exit $failed
