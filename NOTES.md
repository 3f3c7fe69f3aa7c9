# Notes

## Open questions about the spec
- **Must a table's shape come from a chosen times table, or only its area?** We took the stricter
  reading, so that every label in the key is a fact that the class is learning. With only the 12
  times table, a 12 is set out as 12 × 1 and never as 3 × 4. A pupil may still try any rectangle,
  and the answer is the only one among all of them.
- **Is the grade a total, or a rate?** We grade by eliminations per 100 squares of floor, so that
  each level can be had for each times table. So a large easy room is still long work. The
  boundaries between the levels haven't been tried on pupils.
- **Should one seed with different options be a different hall?** The hall's number is the seed. So
  `--seed 42` at two levels gives two worksheets headed "Hall 42", usually with the same answer, and
  in one folder the second replaces the first without warning. If that save fails, the first
  worksheet is gone too. The options could be part of the number, or a run could refuse to replace
  another puzzle.
- **Must every chosen times table appear?** `-t 2,12 -s 8x8` has no space for a side of 12, but is
  still headed "Times tables 2, 12". A run could warn, or refuse. Likewise `-t 2 -t 7` takes only
  the 7, and could take both.
- **Is a smaller room better than a long wait?** We took `--size` as an upper limit, and shrink a
  large room that keeps failing. Filling 40 by 40 with one times table would take a better tiler.
- **May `--out` go through a link in the current folder,** such as one to a shared drive? The limits
  in package.stet refuse it. Allowing it means letting the program write anywhere, or giving up the
  lock on the folder.
- **Is A4 enough?** On US Letter, Chromium prints each sheet on two pages. And in a 40 by 40 room,
  the key's smallest labels are in 4-point type.

## Rules that must always hold
1. The tables in the key cover every floor square exactly once, and never a pillar or a wall.
2. Every table holds exactly one number, which is its area.
3. The key is the only answer, so a pupil who follows the rules is never marked wrong.
4. Every table is a fact from the times tables that the teacher chose, and the key labels it so.
5. Every room has a pillar, an alcove and a pinwheel.
6. The puzzle is as hard as the teacher asked for.
7. The worksheet shows the same puzzle as its key, and gives none of the answer away.

## Other rules
- A pinwheel is four tables around a pillar or a fifth table, each starting level with one of its
  corners and running past the next. Together they needn't make a rectangle. Of two pinwheels that
  share a table or a pillar, the key counts and colors only the neater one.
- An alcove has wall on three sides, and opens onto floor that's wider at both ends. It's at most
  half as wide as the room that's drawn, which may be smaller than `--size`.
- A pillar is at most 2 by 2, with floor all around it.
- Where the times tables can't fill a symmetrical hall, the walls and pillars follow the tables, so
  the room may be lopsided or smaller than `--size`.
- If a room that's larger than usual keeps failing, smaller ones are tried, down to the usual number
  of squares. So `-t 7 -s 40x40` may give a room of about 30 by 30.
- A puzzle can be solved by elimination alone. One that needs a guess is treated as ambiguous.
- No table is a single square, even in the 1 times table.
- The tiler favors using every chosen times table, but some may be missing.
- A side is at most 40 squares so that the sheet can be read, and so a times table is at most 40.
- A label names the times table first, as in 7 × 4, and adds "= 28" where there's space.
- The key gives the options that make the puzzle again. The worksheet gives only the hall's number.
- Sheets with the same hall number in that folder are replaced. A run that fails may leave a key
  alone, but never a worksheet beside another puzzle's key. Runs take turns to save in a folder.
