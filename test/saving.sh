#!/bin/sh
# Runs the built program, $PROGRAM, in an empty folder, to try its saving on a real disk.
set -eu

fail() { echo "$1"; exit 1; }

# With no options, it picks a seed and saves here.
"$PROGRAM" > summary
seed=$(sed -n 's/^Hall \([0-9]*\):.*/\1/p' summary)
[ -s "hall-$seed-worksheet.svg" ] && [ -s "hall-$seed-key.svg" ] || fail "the sheets are missing"

# The reader has gone before anything is printed, as it may have with `| head -1`.
{ sleep 1; "$PROGRAM" --seed 1 --out piped; } | true
[ -s piped/hall-1-worksheet.svg ] && [ -s piped/hall-1-key.svg ] || fail "a closed pipe lost a sheet"

# Real runs race for one number, and the sheets that are left are the winner's.
for level in easy medium hard; do
  { "$PROGRAM" --seed 42 --level $level --out race > /dev/null 2>&1 && echo $level >> winners; } &
done
wait
[ "$(wc -l < winners)" -eq 1 ] || fail "just one of the racing puzzles should be saved"
"$PROGRAM" --seed 42 --level "$(cat winners)" --out race > summary || fail "the winner's sheets changed"

# A name that isn't a file's is taken too.
for make in "ln -s nowhere" mkdir mkfifo; do
  rm -rf odd && mkdir odd && $make odd/hall-1-worksheet.svg
  code=0
  timeout 60 "$PROGRAM" --seed 1 --out odd 2> message || code=$?
  [ "$code" = 3 ] && [ "$(ls -A odd)" = hall-1-worksheet.svg ] || fail "$make: it should be refused"
  grep -q -e --replace message || fail "$make: the message should say what to try"
done

# --replace takes such a name from a worksheet, but not from a key, and then it changes nothing.
for make in "ln -s nowhere" "ln -s ../summary" mkdir mkfifo; do
  rm -rf odd && mkdir odd && $make odd/hall-1-worksheet.svg
  timeout 60 "$PROGRAM" --seed 1 --out odd --replace > summary || fail "$make: it should be replaced"

  rm odd/hall-1-key.svg && $make odd/hall-1-key.svg && echo old > odd/hall-1-worksheet.svg
  code=0
  timeout 60 "$PROGRAM" --seed 1 --out odd --replace 2> message || code=$?
  [ "$code" = 3 ] && [ "$(ls -A odd | wc -l)" -eq 2 ] || fail "$make: the key should be refused"
  [ "$(cat odd/hall-1-worksheet.svg)" = old ] || fail "$make: the old worksheet should be kept"
done
