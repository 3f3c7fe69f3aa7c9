# Divide the Banquet Hall

Makes puzzles for teaching factors. Pupils get a floor plan with pillars, alcoves and scattered
numbers, and divide the whole floor into rectangular tables, each holding one number equal to its
area. Each run saves two pages as SVG: the worksheet, and a key that labels every table as a
multiplication and picks out the pinwheels in color.

## Running it
Build it with `stet build -o banquet`. Then:

    ./banquet                                      # times tables 2 to 5, medium
    ./banquet --tables 7 --level easy --out monday
    ./banquet --tables 6-9 --from 3 --facts 7x8,6x7
    ./banquet --seed 7 --blank 4 --out quick       # hall 7, with four numbers shown as "?"
    ./banquet --tables 2,5,10 --up-to 10 --size 12x14 --level hard --seed 42

The last one saves hall-42-key.svg and hall-42-worksheet.svg. Open them in a browser to print them.
Each fits on one page of A4 or US Letter, with the browser's usual margins. In a 40 by 40 room, the
squares print at 4 mm, and the key's smallest labels are in type of just under 4 points.

| Option | Meaning | Default |
|-|-|-|
| `-t`, `--tables` | the times tables, such as `7` or `2-5,10` | the numbers in `--facts`, or `2-5` |
| `--from` | where each times table starts | 1 |
| `--up-to` | where each times table ends | 12 |
| `--facts` | up to six facts that the puzzle must have, such as `7x8,6x7` | none |
| `-s`, `--size` | the most squares across and down, from `6x6` to `40x40` | to suit the times tables, `--from` and the facts |
| `-l`, `--level` | `easy`, `medium` or `hard` | `medium` |
| `--blank` | how many of the worksheet's numbers to show as "?" | 0 |
| `--seed` | the hall's number: the same seed and options make the same puzzle | random |
| `-o`, `--out` | the folder to save in | this one |
| `--replace` | replace any sheets there that have the same hall number | keep them |

Repeated `-t` options add up, so `-t 2 -t 7` is `-t 2,7`, and so do repeated `--facts` options. For
any other option, the last one wins.

Every table has a chosen times table as one side, and from `--from` to `--up-to` as the other, and
is labeled that way round. With `-t 2-6 --from 3`, a 2 by 6 table is "2 × 6", and never "6 × 2".

Each fact in `--facts` is the shape of at least one table, either way round, so 7x8 and 8x7 are one
fact, and a 4 by 6 table doesn't serve 3x8. Its numbers are from 1 to 40. It can't be 1x1, and the
times tables, `--from` and `--up-to` have to allow it one way round. The summary and the key list
the facts, and the key gives each table that is one of them a heavy border and a ring around its
number. The worksheet says nothing of the facts, or of `--from`.

If an order finds no hall at its level, but would with the two numbers of `--size` swapped, it gets
that hall, turned on its side to fit, with its text upright. So a room that isn't square is searched
twice before it's refused.

With `--blank`, you get the hall that the same order makes without it, with that many numbers shown
as "?" for the pupil to work out. The key underlines them, and the summary counts them. The blanks
are picked so that there's still one answer, whatever a "?" is taken to be, and it needs no guess.
The level and its counts are those with every number showing. The file names are the same too, so
to keep both versions, give each its own `--out`.

Most halls can have about half of their numbers blank. If no way is found to leave as many as you
asked for, nothing is saved, and the message suggests a smaller `--blank`. A few blanks add almost
no time, and many add about ten seconds at most, since the search stops after a fixed amount of work.
So near a large hall's limit, it may refuse a number of blanks that the hall could have.

A puzzle may lack some of the times tables that you chose. It's still saved, and the summary lists
them in a line such as `Missing times tables: 7, 8, 9`. A times table is present if some table has
it as one side, and from `--from` to `--up-to` as the other. So a 2 by 6 table serves the twos and
the sixes, but with `--from 3` only the twos.

If the folder has a file by the name of either sheet, and it differs in any way from what the run
would save there, nothing is saved unless you say `--replace`. That includes a sheet that you
edited, or that an earlier version drew. A sheet that's identical is left as it is.

With `--replace`, if either new sheet can't be written, or something by either name can't be
replaced, both old sheets stay as they were. If a later failure costs you an old sheet, the message
says which. A run that's killed may leave a key alone.

Most puzzles take under a second, and large times tables take a few seconds. A large room can take
half a minute. A room that keeps failing may come out smaller than `--size`, or than the default. A
times table above 21 needs a smaller one beside it.

`--from` and `--facts` make a room harder to fill. These times are for the default size:

| Order | Time |
|-|-|
| `--facts 7x8`, or `-t 6-9 --from 3`, or `-t 6-9 --facts 6x7,7x8,9x9` | about a second at most |
| six facts up to 9x9, with `--from` up to 3 | a few seconds |
| six facts near 12x12, or `-t 6-9` with `--from` from 6 to 9 | usually a few seconds, but allow half a minute |
| `--from 12`, or `-t 2-12 --from 12`, or `-t 10,20`, or `-t 12,24` | often ten seconds, but allow half a minute |

These orders can still take minutes, above all at `hard`, and may find nothing:
- Only a few large shapes, as with `-t 12 --from 6`, `-t 9 --from 9` or `-t 12 --from 12`.
- Only times tables above 12, and above all one alone, as with `-t 21`.
- Only tiny tables in a large room, as with `-t 1 --up-to 3 -s 40x40`.
- Any order that can't be met, unless its room is small.

Facts that cover more than about two thirds of `--size` may get no puzzle, and it can take minutes
to find that out. If one is too long for `--size`, or together they'd fill it, the run stops at once.

The exit code is 1 if no such puzzle was found (the message says what to try), 2 for a wrong option,
and 3 if a sheet couldn't be saved, or a different one is in its way. If `--out` goes through a link
that leads out of the current folder, it's refused, so give the folder's real path.

## Levels
A *position* is a rectangle that looks right for a number: it has that area, stands on the floor
and holds no other number. The grade counts the wrong positions, and the wrong factor pairs that
have a position. For each 100 squares of floor, an easy puzzle has fewer than 40 of these to
eliminate, a medium one fewer than 60, and a hard one 60 or more. The key prints both counts.

## How it works
src/maker.stet sketches a hall, sets out pinwheels and tiles around them, forcing in any facts, and
then moves the numbers until the level is right and the solver is left with one answer. If that
fails, it starts again with a new tiling. src/plan.stet defines an answer, and src/puzzle.stet
checks the key against it. src/blanking.stet then picks any blanks, and they're checked likewise.

## What's proved and what's tested
The search isn't proved. What it finds is checked on every run, and the run tries again or stops if
a check fails. **It's proved that in any puzzle that passes those checks:**
- The key covers each floor square exactly once, and never a pillar or a wall.
- Each table holds exactly one number, which is its area, and no number is left over.
- There's no other answer, even with shapes from outside the chosen times tables.
- The pupil's puzzle has the key's room and numbers, with exactly `--blank` of them left blank.
- With those blanks, the key is still the only answer, whatever numbers a pupil puts in them.
- Each table has a chosen times table as one side, and from `--from` to `--up-to` as the other.
- Each fact in `--facts` is the shape of a table, one way round or the other.
- The room fits within `--size`, and has a pillar, an alcove and a pinwheel, as NOTES.md describes
  them.
- With every number showing, the puzzle has the level that was asked for, with its factor pairs and
  positions counted as above.

That a pupil never has to guess is checked on every run, by a solver that only eliminates.

**It's also proved that:**
- A run makes one puzzle, and saves only what was drawn from it. The worksheet is drawn from the
  options and the pupil's puzzle, which holds neither the key nor the blanks' numbers.
- The puzzle depends only on the seed and the options, and not on how fast or busy the machine is.
- A floor of up to 40 by 40 is given a place on the sheet that holds all of it.
- A table's label multiplies its two sides: a chosen times table, and then a number from `--from` to
  `--up-to`.
- A table is picked for marking just when it's the shape of one of the facts.
- The list of missing times tables has just the chosen ones that no table serves.
- Without `--replace`, a run removes no file, and saves over none.
- With `--replace`, neither sheet is moved or saved over until both new ones have been written.
- The summary is printed only after the saving, so a closed pipe can't lose a sheet.

These proofs cover what the program works out. **That the sheets and the summary show it faithfully
is only tested.**

**Also only tested:**
- That the search finds a puzzle in good time, and that the options are read correctly. After a
  change to the search, run the scripts in slow/, which aren't in the gate. They time large rooms,
  orders with `--from` and `--facts`, pairs of large times tables, and many blanks.
- That swapping the numbers of `--size` never decides whether there's a hall, and that a turned hall
  is the one that the swapped order gets.
- That the summary and the key list the facts, and that the worksheet shows no trace of them or of
  `--from`.
- That `--blank` doesn't change the hall, that the key underlines just the worksheet's blanks, and
  that the worksheet's file has no trace of their numbers.
- That blanks are found whenever the hall can have that many and still need no guess. On small
  halls, the search is compared with trying every choice. It gives up after a fixed amount of work,
  so in a large hall it could miss a choice that's near the limit.
- That no pillar, alcove or pinwheel is missed from the key's counts, or counted twice. These and
  the grade are compared with slow models of the rules' words, in src/by_the_book.tests.
- What's on the sheets: the floor, walls, pillars, numbers, labels, colors, wording and hall number.
  The tests read a saved worksheet back, solve it by brute force, and compare it with the saved key.
  One pair of sheets, in src/golden, was checked by eye and has to come out the same.
- That a sheet prints on one page, with squares of at least 4 mm, nothing cut off, and no text
  overlapping other text, an underline or a fact's mark. test/print.py prints 13 pairs from
  Chromium, if that's installed. No other browser has been tried.
- That both sheets are saved, each under its own name, and that without `--replace`, neither is
  saved if one that differs is there.
- That a failed save, a crash or a second run never leaves a worksheet beside another puzzle's key.
- That a failed `--replace` leaves the folder as it was, or else says which old sheets are gone.
