#!/bin/sh
# Blanks add at most ten seconds, whether they're found or refused. They're slowest near the most
# that a hall can take, so this closes in on that number for each hall, and times every run.
# It needs the machine to itself, for about two minutes: stet build && slow/blanks_in_time.sh tmp/main
. "$(dirname "$0")/setup"

{
  for seed in $(seq 20); do echo "-l hard --seed $seed"; done
  for options in "-l easy" "-l medium" "-t 6-9" "-t 2-12 -l hard" "-t 2,3 --up-to 4" "-t 1,2 --up-to 3 -l hard"; do
    for seed in 1 2 3; do echo "$options --seed $seed"; done
  done
} | xargs -L 1 -P 4 sh -ec '
  start=$(date +%s)
  tables=$("$0" "$@" -s 40x40 --replace | sed -n "s/^Hall [0-9]*: \([0-9]*\) tables.*/\1/p")
  seconds=$(($(date +%s) - start + 11))
  met=0 refused=$((tables + 1))
  while [ $((refused - met)) -gt 1 ]; do
    count=$(((met + refused) / 2)) code=0
    timeout $seconds "$0" "$@" -s 40x40 --replace --blank $count > /dev/null 2>&1 || code=$?
    case $code in
      0) met=$count ;;
      1) refused=$count ;;
      *) echo "$* --blank $count: exit code $code"; exit 1 ;;
    esac
  done
' "$PROGRAM"
