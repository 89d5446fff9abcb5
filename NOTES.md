# Notes

## Open questions
- **With a range, may sealed cells still cost time?** They should add none, but calls with a range
  also mustn't get slower, and finding a cluttered room took up to 4 times as long as looking at all
  that's in range. So with a short range, or on cluttered ground, all that's in range is looked at.
  With no range, sealed cells never are.

## Rules that must always hold
1. If I can see you, you can see me, and we have the same cover from each other.
2. Nobody sees into or out of a sealed room, not even through the point where two walls meet.
3. Within range, only a wall or a closed door across the straight line hides a cell, and only one
   near that line gives cover. Rounding never decides it. The rim is a wall like any other.
4. A line that grazes a wall gets the same answer however the map is turned or mirrored.
5. A closed door is as good as a wall, and an open door is as good as nothing. Working one door
   changes nothing else on the map.
6. The view from a cell has every cell that can be seen from it, and no other.
7. A range hides the cells that are more steps away than it, and changes no other answer. The work
   of a view then depends on the range, and not on the map's size.
8. Only walls and closed doors on a cell and the six around it shelter it. Shelter is never more
   than cover, and turning or mirroring the map changes no shelter or distance.
9. A team's picture gives nothing away: it's the same wherever unseen enemies stand, and whatever is
   inside a sealed room that holds none of its units. That includes the lines of `--nearest`.
10. An enemy shows in a team's picture exactly when it's in contact with one of the team's units.
11. `--nearest` only adds lines. All that comes before them is what `fog` prints without it.
12. Each of the team's units gets exactly one such line, and a teammate is never named as its enemy.
13. A file gives the same answer, or the same complaint, whether its lines end in LF, CRLF or CR.
14. A map with a mistake in it is refused with the number of the line to look at, if it has any line
    that isn't skipped.
15. With no range, cells that are sealed off from a viewer add no work to what it or its team sees.

## Other rules
- A cell sees itself, with no cover, and is part of its own view.
- Opening a door that's open, or closing one that's closed, is no mistake. Asking the command to both
  open and close the same door is refused.
- Above a drawing, only the last three digits of each column's number are shown.
- A map or units file that isn't UTF-8 counts as a file that can't be read, and not as a mistake in
  it, even if the bytes at fault are in a comment.
- In a units file, spaces before a line's first field and white space after its last are skipped. A
  tab between two fields is refused.
- A map's top wall sets its width. A line that's shorter than that is said to end before the rim, and
  gets no column.
- The command's range may have any number of digits. Of several, the last one counts, but a bad one
  is refused wherever it stands.
- Of several mistakes, the command reports the first in this order: the form of its arguments, the
  map, the doors, the units file, the team.
- A team's name may begin with `-`. If it's one of the command's options, such as `--nearest`, or is
  like one with a single dash, such as `-range`, it has to follow `--`.
- To the library, a team with no units is no mistake, and sees nothing.
- A unit's nearest enemy may be one that only a teammate sees, and so may be farther than the range.
