#!/bin/sh
# At each level, each of these orders makes a puzzle within ten seconds for at least 19 of seeds 1
# to 20, and every key that's saved has a label for each fact. It needs the machine to itself.
# It takes about a minute: stet build && slow/facts_in_time.sh tmp/main
. "$(dirname "$0")/setup"

fail() { echo "$1"; exit 1; }

check() {
  options=$1
  shift
  for level in easy medium hard; do
    rm -rf sheets
    made=$(seq 20 | xargs -n 1 -P 4 sh -c '
      timeout 10 "$PROGRAM" $0 --out sheets --seed "$1" > /dev/null && echo made || true
    ' "$options --level $level" | wc -l)
    [ "$made" -ge 19 ] || fail "$options --level $level: only $made of 20 were made in time"

    for key in sheets/*-key.svg; do
      for fact in "$@"; do
        a=${fact%x*} b=${fact#*x}
        grep -Eq "class=\"label\".*>($a × $b|$b × $a)[ <]" "$key" || fail "$options: $key has no $fact"
      done
    done
  done
}

check "--facts 7x8" 7x8
check "-t 6-9 --from 3"
check "-t 6-9 --facts 6x7,7x8,9x9" 6x7 7x8 9x9
check "-t 2-12 --from 3 --facts 6x7,6x9,7x8,7x9,8x8,9x9" 6x7 6x9 7x8 7x9 8x8 9x9
