# Notes

## Rules that must always hold
1. If I can see you, you can see me, and we have the same cover from each other.
2. Nobody sees into or out of a sealed room, not even through the point where two walls meet.
3. Within range, only a wall across the straight line hides a cell, and only one near that line gives
   cover. A closed door and the rim count as walls, and an open door counts as nothing. Rounding
   never decides it.
4. Turning or mirroring a map changes no sight, cover, shelter or distance, even for a line that
   grazes a wall.
5. Working one door changes nothing else on the map.
6. The view from a cell has every cell that can be seen from it, and no other. A range hides the
   cells that are more steps away than it, and changes no other answer.
7. Only walls and closed doors on a cell and the six around it shelter it, and shelter is never more
   than cover.
8. The work of finding what a viewer or a team sees doesn't depend on the map's size. With a range it
   depends on that range, and with none, on the cells that aren't sealed off from the viewer.
9. A team is told of an enemy exactly when it's in contact with one of the team's units, and nothing
   hidden is given away. Its picture, and the one line that `--nearest` adds for each of its units,
   never take a teammate for an enemy. They're the same wherever unseen enemies stand, and whatever
   is inside a sealed room that holds none of its units.
10. A file gives the same answer, or the same complaint, whether its lines end in LF, CRLF or CR.
11. A map with a mistake in it is refused with the number of the line to look at, if it has any line
    that isn't skipped.

## Other rules
- Opening a door that's open, or closing one that's closed, is no mistake. Asking the command to both
  open and close the same door is refused.
- Above a drawing, only the last three digits of each column's number are shown.
- A map or units file that isn't UTF-8 counts as a file that can't be read, and not as a mistake in
  it, even if the bytes at fault are in a comment.
- In a units file, spaces before a line's first field and white space after its last are skipped. A
  tab between two fields is refused.
- A map's top wall sets its width. A line that's shorter than that is said to end before the rim, and
  gets no column.
- The command's range may have any number of digits.
- Of several mistakes, the command reports the first in this order: the form of its arguments, the
  map, the doors, the units file, the team.
- A team's name may begin with `-`. If it's one of the command's options, such as `--nearest`, or is
  like one with a single dash, such as `-range`, it has to follow `--`.
- To the library, a team with no units is no mistake, and sees nothing.
- A unit's nearest enemy may be one that only a teammate sees, and so may be farther than the range.
