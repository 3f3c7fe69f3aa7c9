#!/bin/sh
# Runs the built program, $PROGRAM, in an empty folder, on the largest and the most awkward rooms.
set -eu

fail() { echo "$1"; exit 1; }

# Makes a puzzle, and checks that the key has a table and a label for each number on the worksheet.
check() {
  rm -rf sheets
  "$PROGRAM" "$@" --seed 1 --out sheets > summary || fail "$*: no puzzle was made"
  tables=$(sed -n 's/^Hall 1: \([0-9]*\) tables.*/\1/p' summary)
  [ "$(grep -c 'class="number"' sheets/hall-1-worksheet.svg)" = "$tables" ] || fail "$*: numbers"
  [ "$(grep -c 'class="table"' sheets/hall-1-key.svg)" = "$tables" ] || fail "$*: tables"
  [ "$(grep -c 'class="label"' sheets/hall-1-key.svg)" = "$tables" ] || fail "$*: labels"
}

check --size 40x40 --level hard
check --size 40x40 --tables 1-40 --up-to 9223372036854775807
check --size 40x40 --tables 1-40 --from 2 --up-to 40 --facts 2x40,3x30,9x12,11x11,11x12,12x12
check --size 6x6
check --tables 2-12 --from 3 --facts 6x7,6x9,7x8,7x9,8x8,9x9 --level hard
check --tables 11 --level hard
check --tables 12 --level easy

# The most blanks that the largest room is known to take, and then one more.
check --size 40x40 --level hard --blank 59
[ "$(grep -c '>?<' sheets/hall-1-worksheet.svg)" = 59 ] || fail "the worksheet's blanks"
[ "$(grep -c 'class="underline"' sheets/hall-1-key.svg)" = 59 ] || fail "the key's underlines"
code=0
"$PROGRAM" --size 40x40 --level hard --blank 60 --seed 1 --out nothing 2> message || code=$?
[ "$code" = 1 ] && [ ! -e nothing ] || fail "too many blanks should exit with 1, and save nothing"

code=0
"$PROGRAM" --tables 12 --size 8x8 --out nothing 2> message || code=$?
[ "$code" = 1 ] && [ ! -e nothing ] || fail "an impossible room should exit with 1, and save nothing"
