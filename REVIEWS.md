# Reviews

## 2027-01-07, at da17be2, after `--blank`
One bug, of time. No wrong sheet was found.

### Bug: `--blank` can add nearly two minutes, where README.md says ten seconds
- **Input:** `-s 40x40 -l hard --seed 3 --blank 51`. The hall has 103 numbers, so this is the "about
  half" that README.md says most halls can take.
- **Right answer:** the sheets in about 11 seconds. The order takes 0.8 s without `--blank`, and
  README.md says that "the most that a 40 by 40 room can take may add ten seconds".
- **What it did:** it saved them after 107 s, with nothing else running, and printed nothing
  meanwhile. With `--blank 52`, it took 48 s to refuse.
- **How often:** with `-s 40x40 -l hard` and half of the numbers blank, 4 of the seeds 1 to 40 took
  over 20 s: seed 3, seed 4 (`--blank 61`, 55 s), seed 12 (`--blank 60`, 32 s) and seed 33
  (`--blank 62`, 21 s). Those ran four at a time on four cores. `--blank 20` took about a second for
  all 40, so the three or four blanks that the ticket wants aren't affected.

### For the owner to decide
README.md or NOTES.md allows each of these.
- **A `--replace` that fails can remove the worksheet and save nothing.** With a link or a folder
  named hall-1-key.svg, `--seed 1 --replace` exits with 3, and doesn't say that the old worksheet is
  gone. Should it check both names first?
- **A large room can shrink without a word.** `-t 1-2 --up-to 3 -s 40x40 -l easy --seed 1` takes
  20 s, and gives a room of 15 by 15. Should the summary say so?
- **Some orders are a long, silent wait.** `-t 12 --from 6 -l hard --seed 1` takes 75 s. Should the
  run say that it's still working?
- **Blanks are refused if elimination alone can't finish, even where there's one answer.**
  `-s 8x8 --seed 4 --blank 6` exits with 1, though one answer is left with blanks at (2,0), (2,2),
  (6,3), (0,4), (2,4) and (5,4), counted across and down from 0. This came up in 3 of 90 small halls,
  and never for fewer than five blanks. Is the promise of no guessing worth that?
- **The heading can give a fact away.** `--facts 7x8` heads the worksheet "Times tables 7, 8".
  Should it leave out times tables that came from `--facts`?

### What was tried
- 400 random orders, mixing times tables, `--from`, `--up-to`, facts, sizes, levels and blanks. For
  the 360 that saved sheets, a separate solver read the SVG and found the key to be the only answer,
  with and without the blanks. The hall, underlines, labels, marks, grade, summary and "To make it
  again" line were all right. The other 40 exited with 1 and saved nothing.
- The 24 given cases pass. For 40 orders, `--blank 0` gives the same bytes as the program at dcc7e60.
- The counts around the most blanks that each of 28 large halls can take. No count was refused where
  a larger one was met. On 90 small halls, each first refusal was compared with trying every choice.
- 47 more orders with blanks through test/print.py's checks in Chromium, and one pair by eye.
- Odd values for `--blank` and `--out`, and the largest for `--from` and `--facts`. A sheet cut
  short, a link, a folder or a pipe by a sheet's name, and a full standard output. Four runs at once
  with different blanks, with and without `--replace`, always left a pair with equal numbers of
  blanks and underlines.

## 2027-01-07, at 3224bf4, a second look
One more bug of time. No wrong sheet was found. The program is the same as in the review above.

### Bug: two times tables can take four minutes, where README.md says half a minute
- **Input:** `-t 10,20 --seed 5`, with the default size and level.
- **Right answer:** the sheets in seconds. README.md gives "half a minute" for a large room, and
  none of its warnings of minutes covers an order that's met, has two times tables and has no
  `--from` or `--facts`. Seconds would do: the same order with `-s 30x30` takes 2.6 s, and that hall
  fits in the default 36x36. `-t 10 --seed 5` takes 2.4 s.
- **What it did:** it saved them after 232 s, with nothing else running, and printed nothing
  meanwhile.
- **How often:** 5 of 11 runs of `-t 10,20` took over 30 s: seeds 3 (35 s), 5 and 29 (90 s), seed 28
  at `easy` (68 s) and seed 30 at `hard` (41 s). `-t 12,24 -l easy --seed 34` took 144 s. Those ran
  four at a time on four cores. No plain list of times tables up to 12 was slow.
- **A smaller miss:** `-t 2-12 --from 12 -l easy --seed 43` takes 32 s by itself, where README.md
  gives `--from 12` "up to 20 seconds".

### For the owner to decide
README.md or NOTES.md allows each of these.
- **A narrow room may be found lying down, and not standing up.** For seeds 1 to 3, `-t 7 -s 40x8`
  saves a puzzle. `-t 7 -s 8x40` exits with 1 after about 19 s, though the same hall turned on its
  side would do. Should the run try that, or the message suggest it?
- **The key can show more pinwheels than it counts.** `--facts 6x6 -l easy --seed 148` says "2
  pinwheels", but each of its three pillars has red and orange tables interlocking around it. The
  middle one shares tables with the others. 9 of 799 keys were like this. Should it count?
- **Nothing can be saved on a disk that can't lock a folder,** as may be so of a school's shared
  drive. With that failure injected, the run exits with 3 and says only "the disk or system doesn't
  support that". No real shared drive was tried. Should the message suggest another `--out`?
- **A full disk also makes `--replace` lose the old worksheet,** and so does a key that may not be
  written. Both were injected. This adds to the first question in the review above: checking both
  names first wouldn't help with a full disk.

### What was tried
- 881 timed orders. They had every single fact up to 12x12 at each level, each times table up to 12
  with a low `--up-to`, rooms from 6x6 to 12x40, times tables above 12, the slow rows of README.md's
  table of times, and four blanks in large tables. None panicked.
- For 799 saved pairs, a separate script worked out the walls, pillars, alcoves and pinwheels from
  the SVG. The drawing, colors and counts agreed with NOTES.md. 150 of those pairs went through
  test/print.py's checks in Chromium, and 18 keys were looked at.
- 106 real saves with a system call made to fail, or the run killed at it, with and without
  `--replace`. None left part of a sheet, or a worksheet beside another puzzle's key. Running the
  order again always mended the folder, and left no stray file.
- `--replace` where the sheets are symbolic or hard links to another folder's pair, which was never
  changed. About 55 ways to spell or repeat the options, and to name the folder.
