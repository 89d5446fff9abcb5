# Reviews

## 2027-01-06: no bug found

This reviewed 11575de, which has range, shelter, teams and `--nearest`.

### What was tried
- 3,000 random maps with doors, ranges and units, some only one cell wide or high. All five commands,
  and `fog --nearest`, printed exactly what a separate model did, which was written for this review.
- 20,000 tries at damaging one or two lines of a map. A map was refused just when it had a mistake,
  and the first bad line was named. Also a map cut short at every byte, doubled, and reached by a link.
- Units files with CRLF, a byte order mark, tabs, comments, repeated names and huge numbers. Teams
  named like options, odd ranges, doors far off the map, a full disk and a closed pipe.
- The library from another project: 100 million columns, a million rows, six-way ties in each
  rotation of the list, and the same unit twice.
- Maps of 1,000 by 1,000 with a range, and up to 30,000 units. None was slower than README.md says.

### For the owner to decide
These follow from what README.md or NOTES.md says, but could hurt a user.

1. **`no enemy` means that none is in sight.** On maps/tower.txt, with `ann blue 5,3` and
   `guard red 6,3`, `fog … blue --nearest` prints `ann 5,3: no enemy`, though the guard is one step
   away behind the closed door. Add `wolf red 0,3`, and it names the wolf, at 5. The ticket read
   literally would name the guard, which would give it away. This is NOTES.md's open question.
2. **With no range, `fog` can take minutes.** On 300 by 300 cells, cut in two by a wall, a team of
   100 on one side took 12 s, and a team of 1,000 took 114 s. On 1,000 by 1,000, a team of 10 took
   53 s. With `--range 10`, the last two took about 0.1 s or less. README.md gives the time of one view,
   and doesn't say that `fog` can take that for each unit. `contacts` with no range took 40 s for
   3,200 units on an open 1,000 by 1,000.
3. **A game that reuses an old `seen` gives hidden things away.** Call `seen_by`, wall in a cell that
   was seen, and put an enemy there. Given the old cells, `nearest_enemies` names that enemy, and
   `known_map` shows the new walls. A game that remembers explored ground could easily do this. The
   command never does.
4. **A stray or missing line in a map is reported with no line number.** An indented `# note` in
   maps/tower.txt gives only "a map needs a row of cells, and a line of edges above and below each
   row". That's hard to track down in a map of 2,001 lines.
