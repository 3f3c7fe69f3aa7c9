# Notes

## Open questions about the spec
None.

## Rules that must always hold
1. The tables in the key cover every floor square exactly once, and never a pillar or a wall.
2. Every table holds exactly one number, which is its area. The worksheet may show it as "?".
3. The key is the only answer, even with shapes that the teacher didn't choose, so a pupil who
   follows the rules is never marked wrong. That holds with blanks too, where a "?" may be any
   number, even 1.
4. Every table has a chosen times table as one side, and from `--from` to `--up-to` as the other,
   and the key labels it that way round.
5. Every room has a pillar, an alcove and a pinwheel.
6. The puzzle, with every number showing, is as hard as the teacher asked for.
7. The worksheet shows the same puzzle as its key, and gives none of the answer away. It neither
   names nor marks the facts, and doesn't mention `--from`.
8. Without `--replace`, no run changes or removes what's in a sheet that the teacher already has.
9. A worksheet is never left beside another puzzle's key.
10. The summary names exactly the chosen times tables that the puzzle lacks.
11. A saved puzzle has a table in the shape of each fact in `--facts`, either way round.
12. The key marks every table that is one of those facts, and no other.
13. An order that an earlier version saved within five seconds prints and saves the same bytes,
    apart from its count of pinwheels. So the limits on the searches' work mustn't be lowered.
14. `--blank` doesn't change the hall: its room, its tables, its numbers' squares, its level and its
    counts.
15. The worksheet has exactly `--blank` blanks, on just the squares whose numbers the key underlines.
16. A blank's number can't be read from the worksheet, even by opening its file as text.
17. `--blank 0` and `--from 1` print and save just what the order does without them.
18. A `--replace` that can't write both new sheets leaves both old ones as they were.
19. The same seed and options give the same result on any machine, however fast or busy.

## Other rules
- A table's shape, and not only its area, comes from a chosen times table. With only the 12 times
  table, a 12 is set out as 12 × 1 and never as 3 × 4. A pupil may still try any rectangle.
- The grade is a rate for each 100 squares of floor, so a large easy room is still long work.
- The hall's number is the seed, whatever the other options, so two puzzles can have one number.
- A pinwheel is four tables around a pillar or a fifth table, each starting level with one of its
  corners and running past the next. Together they needn't make a rectangle. Of two pinwheels that
  share a table or a pillar, the key colors only the neater one.
- The count of pinwheels, on the key and in the summary, is the number of pillars and yellow tables
  with four red and orange tables interlocking around them, even where they share tables.
- An alcove has wall on three sides, and opens onto floor that's wider at both ends. It's at most
  half as wide as the room that's drawn, which may be smaller than `--size`.
- A pillar is at most 2 by 2, with floor all around it.
- Where the times tables can't fill a symmetrical hall, the walls and pillars follow the tables, so
  the room may be lopsided or smaller than `--size`.
- A smaller room is better than a long wait. If a room that's larger than usual keeps failing,
  smaller ones are tried, down to the usual number of squares. So `-t 7 -s 40x40` may give a room of
  about 30 by 30. The usual size allows for `--from` and the facts.
- If a room that's no larger than usual keeps failing for several seconds' worth of work, smaller
  square ones are tried, down to half the usual side. If none will do, the search goes on as it was.
- A hall that's turned to fit gets a quarter turn clockwise. Its pinwheels are colored and counted,
  and its blanks picked, after that. As in any hall, a narrow table's label may run along it.
- A run doesn't say that its room has shrunk, and prints nothing while it searches.
- With `--facts`, a hall may have a single pillar, off center, in place of rows of them.
- A fact may be the shape of several tables. A long number is drawn a little smaller in its ring.
- Spaces are allowed around the numbers in `--facts`, as in `-t`. Only a small `x` joins them.
- Facts that don't fit even in 40x40 exit with 1 at once, and the message suggests fewer or smaller
  facts, since there's no larger `--size`.
- A `--from` above 40 isn't a wrong option, but no table can have it, so the run exits with 1.
- The worksheet's heading names the times tables even when they came from `--facts`, so
  `--facts 7x8` is headed "Times tables 7, 8". With `-t`, the heading gives no hint of the facts.
- The key's options always give `-t`, and leave out `--from 1` and `--blank 0`.
- A puzzle can be solved by elimination alone. One that needs a guess is treated as ambiguous.
- So a hall can have N blanks only if elimination alone still solves it with N of them. If it can't,
  or the search for them runs out of work, the run exits with 1, and no other hall is tried.
- Any number may be left blank, a fact's too. The blanks of `--blank 3` needn't be among those of
  `--blank 4`.
- A `--blank` too large for 64 bits exits with 2, as for the other options.
- No table is a single square, even in the 1 times table.
- The tiler favors using every chosen times table, but some may be missing. The sheets' heading
  still names them all.
- A side is at most 40 squares so that the sheet can be read, and so a times table is at most 40.
- A label names the times table first, as in 7 × 4, and adds "= 28" where there's space.
- A sheet is 181 by 253.4 mm on any paper, at the top of the page and centered across it.
- Small labels are accepted in the largest rooms.
- The key gives the options that make the puzzle again. The worksheet gives only the hall's number.
- Anything else by a sheet's name, such as a folder or a broken link, stops a run as a sheet that
  differs does. So does a file that can't be read. A random seed is refused like any other.
- Runs take turns to save in a folder, so of two different puzzles racing for one number, just one
  is saved. A run that fails may leave a key alone.
- `--replace` replaces a key only if it's a file that may be written, and a worksheet unless it's a
  folder with something in it. A link by the worksheet's name is replaced, and not what it leads to.
- A `--replace` that's killed, or whose disk won't remove them, may leave hidden files whose names
  begin with `.banquet-`. The next `--replace` in that folder removes them.
- A folder that can't be locked is refused.
- `--out` through a link that leaves the current folder is refused.
