#!/bin/sh
# Runs the built program, $PROGRAM, in an empty folder, on the largest and the most awkward rooms.
set -eu

fail() { echo "$1"; exit 1; }

# Makes a puzzle, and checks that the key has a table and a label for each number on the worksheet.
check() {
  rm -rf sheets
  "$PROGRAM" "$@" --seed 1 --out sheets > summary || fail "$*: no puzzle was made"
  tables=$(sed -n 's/^Hall 1: \([0-9]*\) tables.*/\1/p' summary)
  [ "$(grep -c 'class="number"' sheets/hall-1-worksheet.svg)" = "$tables" ] || fail "$*: numbers"
  [ "$(grep -c 'class="table"' sheets/hall-1-key.svg)" = "$tables" ] || fail "$*: tables"
  [ "$(grep -c 'class="label"' sheets/hall-1-key.svg)" = "$tables" ] || fail "$*: labels"
}

check --size 40x40 --level hard
check --size 40x40 --tables 1-40 --up-to 9223372036854775807
check --size 40x40 --tables 1-40 --from 2 --up-to 40 --facts 2x40,3x30,9x12,11x11,11x12,12x12
check --size 6x6
check --tables 2-12 --from 3 --facts 6x7,6x9,7x8,7x9,8x8,9x9 --level hard
check --tables 11 --level hard
check --tables 12 --level easy

# The most blanks that the largest room is known to take, and then one more.
check --size 40x40 --level hard --blank 59
[ "$(grep -c '>?<' sheets/hall-1-worksheet.svg)" = 59 ] || fail "the worksheet's blanks"
[ "$(grep -c 'class="underline"' sheets/hall-1-key.svg)" = 59 ] || fail "the key's underlines"
code=0
"$PROGRAM" --size 40x40 --level hard --blank 60 --seed 1 --out nothing 2> message || code=$?
[ "$code" = 1 ] && [ ! -e nothing ] || fail "too many blanks should exit with 1, and save nothing"

# With no options, it picks a seed and saves here.
"$PROGRAM" > summary
seed=$(sed -n 's/^Hall \([0-9]*\):.*/\1/p' summary)
[ -s "hall-$seed-worksheet.svg" ] && [ -s "hall-$seed-key.svg" ] || fail "the sheets are missing"

code=0
"$PROGRAM" --tables 12 --size 8x8 --out nothing 2> message || code=$?
[ "$code" = 1 ] && [ ! -e nothing ] || fail "an impossible room should exit with 1, and save nothing"

# The reader has gone before anything is printed, as it may have with `| head -1`.
{ sleep 1; "$PROGRAM" --seed 1 --out piped; } | true
[ -s piped/hall-1-worksheet.svg ] && [ -s piped/hall-1-key.svg ] || fail "a closed pipe lost a sheet"

# Real runs race for one number, and the sheets that are left are the winner's.
for level in easy medium hard; do
  { "$PROGRAM" --seed 42 --level $level --out race > /dev/null 2>&1 && echo $level >> winners; } &
done
wait
[ "$(wc -l < winners)" -eq 1 ] || fail "just one of the racing puzzles should be saved"
"$PROGRAM" --seed 42 --level "$(cat winners)" --out race > summary || fail "the winner's sheets changed"

# A name that isn't a file's is taken too.
for make in "ln -s nowhere" mkdir mkfifo; do
  rm -rf odd && mkdir odd && $make odd/hall-1-worksheet.svg
  code=0
  timeout 60 "$PROGRAM" --seed 1 --out odd 2> message || code=$?
  [ "$code" = 3 ] && [ "$(ls -A odd)" = hall-1-worksheet.svg ] || fail "$make: it should be refused"
  grep -q -e --replace message || fail "$make: the message should say what to try"
done

# --replace takes such a name from a worksheet, but not from a key, and then it changes nothing.
for make in "ln -s nowhere" "ln -s ../summary" mkdir mkfifo; do
  rm -rf odd && mkdir odd && $make odd/hall-1-worksheet.svg
  timeout 60 "$PROGRAM" --seed 1 --out odd --replace > summary || fail "$make: it should be replaced"

  rm odd/hall-1-key.svg && $make odd/hall-1-key.svg && echo old > odd/hall-1-worksheet.svg
  code=0
  timeout 60 "$PROGRAM" --seed 1 --out odd --replace 2> message || code=$?
  [ "$code" = 3 ] && [ "$(ls -A odd | wc -l)" -eq 2 ] || fail "$make: the key should be refused"
  [ "$(cat odd/hall-1-worksheet.svg)" = old ] || fail "$make: the old worksheet should be kept"
done
