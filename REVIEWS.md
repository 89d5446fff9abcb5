# Reviews

## 2027-01-06: no bug found

This reviewed 11575de, which has range, shelter, teams and `--nearest`.

### What was tried
- 3,000 random maps with doors, ranges and units, some only one cell wide or high. All five commands,
  and `fog --nearest`, printed exactly what a separate model did, which was written for this review.
- 20,000 tries at damaging one or two lines of a map. A map was refused just when it had a mistake,
  and the first bad line was named. Also a map cut short at every byte, doubled, and reached by a link.
- Units files with CRLF, a byte order mark, tabs, comments, repeated names and huge numbers. Teams
  named like options, odd ranges, doors far off the map, a full disk and a closed pipe.
- The library from another project: 100 million columns, a million rows, six-way ties in each
  rotation of the list, and the same unit twice.
- Maps of 1,000 by 1,000 with a range, and up to 30,000 units. None was slower than README.md says.

### For the owner to decide
These follow from what README.md or NOTES.md says, but could hurt a user.

1. **`no enemy` means that none is in sight.** On maps/tower.txt, with `ann blue 5,3` and
   `guard red 6,3`, `fog … blue --nearest` prints `ann 5,3: no enemy`, though the guard is one step
   away behind the closed door. Add `wolf red 0,3`, and it names the wolf, at 5. The ticket read
   literally would name the guard, which would give it away. This is NOTES.md's open question.
2. **With no range, `fog` can take minutes.** On 300 by 300 cells, cut in two by a wall, a team of
   100 on one side took 12 s, and a team of 1,000 took 114 s. On 1,000 by 1,000, a team of 10 took
   53 s. With `--range 10`, the last two took about 0.1 s or less. README.md gives the time of one view,
   and doesn't say that `fog` can take that for each unit. `contacts` with no range took 40 s for
   3,200 units on an open 1,000 by 1,000.
3. **A game that reuses an old `seen` gives hidden things away.** Call `seen_by`, wall in a cell that
   was seen, and put an enemy there. Given the old cells, `nearest_enemies` names that enemy, and
   `known_map` shows the new walls. A game that remembers explored ground could easily do this. The
   command never does.
4. **A stray or missing line in a map is reported with no line number.** An indented `# note` in
   maps/tower.txt gives only "a map needs a row of cells, and a line of edges above and below each
   row". That's hard to track down in a map of 2,001 lines.

## 2027-01-06, second review: no bug found

This reviewed f20f405, which has the same code, and looked where the review above didn't.

### What was tried
- Long lines, as the project's own model stops at 30 by 30. On 120 maps of up to 1,000 by 1,000 or
  3,000 by 3, walls were put to graze or flank lines, many of which run exactly through corners.
  `contacts` for 3,360 pairs, and `look` both ways for 840 of them, matched a new, exact model.
- Secrecy in what the command prints, which isn't proved. On about 300 maps with a ragged sealed
  room, changing its walls, doors and enemies changed no byte of `fog --nearest`. In the library,
  hidden enemies didn't change the order of `seen_by` either.
- Files from pipes and a slow FIFO, odd file names, UTF-16, joined files, the command's own output as
  a map, and odd ways to write numbers and options. Output to a non-blocking pipe, a closed descriptor
  and a file with a size limit, and signals during a run.
- The library as a game would use it: 500 copies of a map kept for undo, saving by `draw` and `parse`,
  64 tasks changing copies of one map, ten million tries at a change, and `stet prove deps`.
- A dungeon of 10,000 rooms with 9,900 doors given as options (0.1 s), a map of 6,000 by 6,000 (3 s),
  4,000 units in one cell (0.5 s), and the numbers on drawings of 12,000 rows or 1,200 columns.

### For the owner to decide
The four above still stand. The second also shows in that dungeon, where each unit is shut in a room
of 10 by 10: with no range, `fog` took 14 s for a team of 100.

5. **A units file whose lines end in CR alone can be read as empty, with no warning.** After
   `tr '\n' '\r' < maps/tower_units.txt > units.txt`, `contacts maps/tower.txt units.txt` prints
   nothing and exits with 0, where the original has five contacts. The whole file counts as its first
   line, which is a comment. Without the comment it's refused. Such files are rare, and neither
   README.md nor NOTES.md says what ends a line.
6. **`fog` can leave out the very wall that hides a cell.** With `a x 0,0` on this map, the line to
   3,1 is stopped only by the wall at `3,1,w`. Neither of that wall's cells is seen, so it isn't drawn,
   and the player gets a blank cell with nothing in the way. A game that works out sight on
   `known_map` would call 3,1 visible. This is just what README.md's rule for drawing walls asks.

   ```
    / \ / \ / \ / \ / \
   | .   .   .   .   . |
    \                   \
     | .   . | . | .   . |
      \ / \ / \ / \ / \ /
   ```
7. **Two small gaps in NOTES.md's rules for arguments.** `--range x --range 4` is accepted, as only
   the last range is checked. A team named `-range`, `-open`, `-nearest` or `-help` is refused with 2
   unless it follows `--`, though none of those is an option.
