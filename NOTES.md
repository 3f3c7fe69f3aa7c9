# Notes

## Open questions about the spec
None.

## Rules that must always hold
1. The tables in the key cover every floor square exactly once, and never a pillar or a wall.
2. Every table holds exactly one number, which is its area. The worksheet may show it as "?".
3. The key is the only answer, even with shapes that the teacher didn't choose, so a pupil who
   follows the rules is never marked wrong. That holds with blanks too, where a "?" may be any
   number, even 1.
4. Every table has a chosen times table as one side, and from `--from` to `--up-to` as the other,
   and the key labels it that way round.
5. Every room has a pillar, an alcove and a pinwheel.
6. The puzzle, with every number showing, is as hard as the teacher asked for.
7. The worksheet shows the same puzzle as its key, and gives none of the answer away. It neither
   names nor marks the facts, and doesn't mention `--from`. A blank's number can't be read from it,
   even by opening its file as text.
8. The summary names exactly the chosen times tables that the puzzle lacks.
9. A saved puzzle has a table in the shape of each fact in `--facts`, either way round. The key
   marks every such table, and no other.
10. The worksheet has exactly `--blank` blanks, on just the squares whose numbers the key
    underlines. They don't change the hall: its room, its tables, its numbers' squares, its level or
    its counts.
11. Without `--replace`, no run changes or removes what's in a sheet that the teacher already has.
    With it, a run that can't write both new sheets leaves both old ones as they were.
12. A worksheet is never left beside another puzzle's key.
13. The same seed and options give the same result on any machine, however fast or busy. A quick
    order, which is saved within five seconds, also keeps its summary and sheets from one version to
    the next, byte for byte. So the limits on the searches' work mustn't be lowered.

## Other rules

### The hall
- A pillar is at most 2 by 2, with floor all around it. With `--facts`, a hall may have a single
  pillar, off center, in place of rows of them.
- An alcove has wall on three sides, and opens onto floor that's wider at both ends. It's at most
  half as wide as the room that's drawn, which may be smaller than `--size`.
- A pinwheel is four tables around a pillar or a fifth table, each starting level with one of its
  corners and running past the next. Together they needn't make a rectangle. Of two that share a
  table or a pillar, the key colors only the neater one. The count, on the key and in the summary,
  is of the pillars and yellow tables with four red and orange tables interlocking around them, even
  where they share tables.
- No table is a single square, even in the 1 times table.
- Where the times tables can't fill a symmetrical hall, the walls and pillars follow the tables, so
  the room may be lopsided or smaller than `--size`.
- A room that keeps failing shrinks, since that's better than a long wait, and the run doesn't say
  so. One that's larger than the default size for its order shrinks a little at a time, down to the
  default's number of squares. If one that's no larger fails for several seconds' worth of work,
  smaller square ones are tried, down to half the default side. If none of those will do, the search
  goes on as it was.
- A hall that's turned to fit gets a quarter turn clockwise. Its pinwheels are colored and counted,
  and its blanks picked, after that.
- The search favors using every chosen times table.
- Any number may be left blank, a fact's too, and the blanks of `--blank 3` needn't be among those
  of `--blank 4`. If the hall can't have that many, no other hall is tried.

### The options
- A times table is at most 40, as a side is, so that the sheet can be read.
- Spaces are allowed around the numbers in `-t` and `--facts`. Only a small `x` joins a fact's two.
- Facts that don't fit even in 40x40 get a message that suggests fewer or smaller facts, since
  there's no larger `--size`.
- A `--from` above 40 isn't a wrong option, but no table can have it, so the run exits with 1.
- A number too large for 64 bits is a wrong option.

### The sheets
- A sheet is 181 by 253.4 mm on any paper, at the top of the page and centered across it.
- The heading names all the chosen times tables, even missing ones, and even when they came from
  `--facts`. So `--facts 7x8` is headed "Times tables 7, 8". With `-t`, it gives no hint of the
  facts.
- A label adds its product, as in "7 × 4 = 28", where there's space. It may run along a narrow
  table.
- A long number is drawn a little smaller in a fact's ring.
- The key's options always give `-t`, and leave out `--from 1` and `--blank 0`. The worksheet gives
  only the hall's number.

### Saving
- Anything else by a sheet's name, such as a folder or a broken link, stops a run as a sheet that
  differs does. So does a file that can't be read. A random seed is refused like any other.
- Runs take turns to save in a folder, so of two different puzzles racing for one number, just one
  is saved. A folder that can't be locked is refused. A run that fails may leave a key alone.
- `--replace` replaces a key only if it's a file that may be written, and a worksheet unless it's a
  folder with something in it. A link by the worksheet's name is replaced, and not what it leads to.
  If it's killed, or the disk won't remove them, it may leave hidden files whose names begin with
  `.banquet-`, which the next `--replace` in that folder removes.
