#!/bin/sh
# Allowing a larger room never costs a teacher the puzzle, or minutes of waiting. This tries each
# times table up to 12, at each level, in rooms that are at least the usual size.
# It takes about five minutes: stet build && slow/large_rooms_in_time.sh tmp/main
. "$(dirname "$0")/setup"

seed=0
for tables in 1 2 3 4 5 6 7 8 9 10 11 12 2,3 2,5,10 6-9; do
  for level in easy medium hard; do
    for size in 40x40 30x36; do
      seed=$((seed + 1))
      echo "-t $tables -l $level -s $size --seed $seed"
    done
  done
done | xargs -L 1 -P 4 sh -c '
  timeout 90 "$0" "$@" > /dev/null 2>&1 || { echo "$*: exit code $?"; exit 1; }
' "$PROGRAM"
