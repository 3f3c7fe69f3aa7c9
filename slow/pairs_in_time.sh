#!/bin/sh
# At the default size and each level, two large times tables get a puzzle within half a minute, for
# each of seeds 1 to 20. It needs the machine to itself.
# It takes about five minutes: stet build && slow/pairs_in_time.sh tmp/main
. "$(dirname "$0")/setup"

for seed in $(seq 20); do
  for tables in 10,20 11,22 12,24; do
    for level in easy medium hard; do echo "-t $tables -l $level --seed $seed"; done
  done
done | xargs -L 1 -P 4 sh -c '
  timeout 30 "$0" "$@" --replace > /dev/null 2>&1 || { echo "$*: exit code $?"; exit 1; }
' "$PROGRAM"
