# Divide the Banquet Hall

This program makes printable puzzles for teaching factors and times tables. A pupil gets the floor
plan of a hall, with pillars, alcoves and scattered numbers, and divides the whole floor into
rectangular tables. Each table holds one number, which is its area. There's only one answer, and the
pupil never has to guess.

Each run saves two pages: the pupil's worksheet, and a key for the teacher. The key labels every
table as a multiplication. It also colors the *pinwheels*, where four tables interlock around a
pillar or a fifth table.

## Make and print a worksheet
Build the program once, and then run it:

    stet build -o banquet
    ./banquet --seed 1

That makes a medium puzzle on the times tables from 2 to 5, saves it in the current folder, and
prints this summary:

    Hall 1: 19 tables, 4 pillars, 4 alcoves and 2 pinwheels
    Level: medium, with 13 factor pairs and 47 positions to eliminate
    Saved hall-1-key.svg
    Saved hall-1-worksheet.svg

Open each of the two files in a web browser, and print it from there. Each fits on one page of A4 or
US Letter, with the browser's usual margins.

The seed is the hall's number. Leave out `--seed` to get a new puzzle each time. If you want a
puzzle back later, its key gives the options that make it again.

## Choose the puzzle
This makes an easy puzzle on the 7 times table, and saves it in a folder named monday:

    ./banquet --tables 7 --level easy --out monday

This one practices the times tables from 6 to 9, starting at × 3, and is sure to have 7 × 8 and
6 × 7:

    ./banquet --tables 6-9 --from 3 --facts 7x8,6x7

This one shows four of its numbers as "?", for a pupil who needs more of a challenge:

    ./banquet --seed 7 --blank 4 --out challenge

| Option | Meaning | Default |
|-|-|-|
| `-t`, `--tables` | the times tables, such as `7` or `2-5,10` | the numbers in `--facts`, or `2-5` |
| `--from` | where each times table starts | 1 |
| `--up-to` | where each times table ends | 12 |
| `--facts` | up to six facts that the puzzle must have, such as `7x8,6x7` | none |
| `-s`, `--size` | the most squares across and down, from `6x6` to `40x40` | to suit the times tables, `--from` and the facts |
| `-l`, `--level` | `easy`, `medium` or `hard` | `medium` |
| `--blank` | how many of the worksheet's numbers to show as "?" | 0 |
| `--seed` | the hall's number: the same seed and options make the same puzzle | random |
| `-o`, `--out` | the folder to save in | the current one |
| `--replace` | replace any sheets there that have the same hall number | keep them |

Repeated `-t` options add up, so `-t 2 -t 7` is `-t 2,7`, and so do repeated `--facts` options. For
any other option, the last one wins.

### Times tables
Every table has a chosen times table as one side, and from `--from` to `--up-to` as the other, and
the key labels it that way round. So with `-t 12`, a 12 is set out as 12 × 1, and never as 3 × 4.

A puzzle may lack some of the times tables that you chose. It's still saved, and the summary lists
them in a line such as `Missing times tables: 7, 8, 9`. One table can serve two times tables. A 2 by
6 table serves the twos and the sixes, but with `--from 3` it serves only the twos.

### Facts
Each fact in `--facts` is the shape of at least one table, either way round. So 7x8 and 8x7 are the
same fact, and a 4 by 6 table doesn't serve 3x8. The summary and the key list the facts, and the key
gives each of their tables a heavy border and a ring around its number. The worksheet says nothing
of the facts, or of `--from`.

### Levels
The level says how many wrong choices a pupil has to eliminate. A *position* is a rectangle that
looks right for a number: it has that area, stands on the floor and holds no other number. The
program counts the wrong positions, and the wrong factor pairs that have a position. The summary and
the key give both counts.

For each 100 squares of floor, an easy puzzle has fewer than 40 of these in all, a medium one has
from 40 to under 60, and a hard one has 60 or more. So a large easy room is still long work.

### Blanks
With `--blank`, you get the hall that the same options make without it, but some of its numbers are
shown as "?" for the pupil to work out. The key underlines them, and the summary counts them.
There's still only one answer, whatever a "?" is taken to be, and it can still be found by
elimination alone. The level and its counts are those with every number showing. The file names are
the same too, so to keep both versions, give each its own `--out`.

## How long it takes
Most puzzles take under a second. The program prints nothing while it searches. These times are for
the default size, unless the row says otherwise.

| What you ask for | Time |
|-|-|
| `--facts 7x8`, or `-t 6-9 --from 3`, or `-t 6-9 --facts 6x7,7x8,9x9` | about a second at most |
| large times tables, or six facts up to 9x9 with `--from` up to 3 | a few seconds |
| six facts near 12x12, or `-t 6-9` with `--from` from 6 to 9 | usually a few seconds, but allow half a minute |
| `--from 12`, or `-t 2-12 --from 12`, or `-t 10,20`, or `-t 12,24` | often ten seconds, but allow half a minute |
| a large `--size` | allow half a minute |
| `--blank` | a few blanks add almost nothing, and many add about ten seconds at most |

These requests can take minutes, above all at `hard`, and may find nothing:
- There are only a few large shapes, as with `-t 12 --from 6`, `-t 9 --from 9` or `-t 12 --from 12`.
- All the times tables are above 12, and above all there's just one, as with `-t 21`.
- There are only tiny tables in a large room, as with `-t 1 --up-to 3 -s 40x40`.
- The facts cover more than about two thirds of `--size`.
- The request can't be met, and its room isn't small.

## Less common cases
If a run saves nothing, its message says why, and its exit code is one of these:

| Exit code | Meaning |
|-|-|
| 1 | No such puzzle was found. The message says what to try. |
| 2 | An option is wrong. |
| 3 | A sheet couldn't be saved, or a different one is in its way. |

**The room isn't the size that you asked for.** A room that keeps failing may come out smaller than
`--size`, or than the default. If there's no hall at your level, but there would be with the two
numbers of `--size` swapped, you get that hall, turned on its side to fit, with its text upright. So
a room that isn't square is searched twice before it's refused.

**The print is small.** In a 40 by 40 room, the squares print at 4 mm, and the key's smallest labels
are in type of just under 4 points.

**A times table or a fact is refused.** A times table above 21 needs a smaller one beside it. A
fact's numbers are from 1 to 40. It can't be 1x1, and the times tables, `--from` and `--up-to` have
to allow it one way round. If a fact is too long for `--size`, or the facts together would fill it,
the run stops at once, with exit code 1.

**There are too many blanks.** Most halls can have about half of their numbers blank. If no way is
found to leave as many as you asked for, the run exits with 1 and suggests a smaller `--blank`. The
search stops after a fixed amount of work, so near a large hall's limit, it may refuse a number of
blanks that the hall could have.

**A sheet is already there.** Two puzzles with the same seed have the same file names, whatever
their other options. If the folder has a file by either name, and it differs in any way from what
the run would save there, nothing is saved unless you say `--replace`. That includes a sheet that
you edited, or that an earlier version drew. A sheet that's identical is left as it is.

**Replacing fails.** With `--replace`, if either new sheet can't be written, or something by either
name can't be replaced, both old sheets stay as they were. If a later failure costs you an old
sheet, the message says which. A run that's killed may leave a key without its worksheet.

**The folder is refused.** `--out` can't go through a link that leads out of the current folder, so
give the folder's real path.

## What's proved and what's tested
Stet, the language that this is written in, can prove that a rule holds for every input. A test only
tries some inputs.

The search for a puzzle isn't proved. What it finds is checked on every run, and the run tries again
or stops if a check fails. **It's proved that in any puzzle that passes those checks:**
- The key covers each floor square exactly once, and never a pillar or a wall.
- Each table holds exactly one number, which is its area, and no number is left over.
- There's no other answer, even with shapes from outside the chosen times tables.
- The pupil's puzzle has the key's room and numbers, with exactly `--blank` of them left blank.
- With those blanks, the key is still the only answer, whatever numbers a pupil puts in them.
- Each table has a chosen times table as one side, and from `--from` to `--up-to` as the other.
- Each fact in `--facts` is the shape of a table, one way round or the other.
- The room fits within `--size`, and has a pillar, an alcove and a pinwheel, as NOTES.md describes
  them.
- With every number showing, the puzzle has the level that was asked for, with its factor pairs and
  positions counted as above.

That a pupil never has to guess is checked on every run, by a solver that only eliminates.

**It's also proved that:**
- A run makes one puzzle, and saves only what was drawn from it. The worksheet is drawn from the
  options and the pupil's puzzle, which holds neither the key nor the blanks' numbers.
- The puzzle depends only on the seed and the options, and not on how fast or busy the machine is.
- A floor of up to 40 by 40 is given a place on the sheet that holds all of it.
- A table's label multiplies its two sides: a chosen times table, and then a number from `--from` to
  `--up-to`.
- A table is picked for marking just when it's the shape of one of the facts.
- The list of missing times tables has just the chosen ones that no table serves.
- Without `--replace`, a run removes no file, and saves over none.
- With `--replace`, neither sheet is moved or saved over until both new ones have been written.
- The summary is printed only after the saving, so a closed pipe can't lose a sheet.

These proofs cover what the program works out. That the sheets and the summary show it faithfully is
only tested.

**It's only tested that:**
- The search finds a puzzle in good time, and the options are read correctly.
- Swapping the numbers of `--size` never decides whether there's a hall, and a turned hall is the
  one that the swapped size gets.
- The sheets show the right floor, walls, pillars, numbers, labels, colors, wording and hall number.
  The tests read a saved worksheet back, solve it by brute force, and compare it with the saved key.
  One pair of sheets, in src/golden, was checked by eye and has to come out the same.
- The options on a key make the same sheets again.
- The summary and the key list the facts, and the worksheet shows no trace of them or of `--from`.
- `--blank` doesn't change the hall, the key underlines just the worksheet's blanks, and the
  worksheet's file has no trace of their numbers.
- Blanks are found whenever a small hall can have that many and still need no guess. The search is
  compared with trying every choice.
- No pillar, alcove or pinwheel is missed from the key's counts, or counted twice. These and the
  level are compared with slow models of the rules' words, in src/by_the_book.tests.
- A sheet prints on one page, with squares of at least 4 mm, nothing cut off, and no text
  overlapping other text, an underline or a fact's mark. test/print.py prints 13 pairs from
  Chromium, if that's installed. No other browser has been tried.
- Both sheets are saved, each under its own name. Without `--replace`, neither is saved if one that
  differs is there.
- A failed save, a crash or a second run never leaves a worksheet beside another puzzle's key.
- A failed `--replace` leaves the folder as it was, or else says which old sheets are gone.

## For programmers
A run goes through these modules in src/, in this order:
1. options.stet reads the command line into the `Order` of order.stet.
2. maker.stet has search.stet find a hall. The search draws a sketch, tiles it around its pinwheels,
   and moves the numbers until the level is right and the solver is left with one answer. If that
   fails, it starts again, in the sizes that shrinking.stet lists. blanking.stet then picks any
   blanks.
3. puzzle.stet checks the key and the blanks against plan.stet's definition of an answer.
4. key.stet and worksheet.stet draw the sheets, and saving.stet saves them.
5. messages.stet words the summary, or the reason for stopping.

NOTES.md has the rules that a change must keep. Check a change with `stet prove --thorough` and
`stet test --thorough --scripts`. The tests in src/runs/ try the whole command on a simulated
machine, and the scripts in test/ try the built program. After a change to the search, also run the
scripts in slow/, which time many orders.
