# Notes

## Open questions
- **Is cover the same in both directions?** SPEC.md's first line has "sight and cover … always
  agreeing in both directions", but later it speaks of the cover that the target has. We follow the
  first line: every wall near the line counts, at whichever end it stands, so two cells have the same
  cover from each other. Someone who hides at a corner gains nothing over someone in the open.
  The alternative is to count only the walls near the target, so that only sight agrees both ways.
- **What lies beyond the map?** SPEC.md doesn't say. We wall the map in, so that no line slips around
  the end of a wall that reaches the rim. The rim gives cover like any other wall. So from a corner
  of an empty map of 100 by 100 cells, a quarter of them have cover, some far from any wall, such as
  20,60 from 0,0. The alternative is a rim that stops sight and gives no cover.
- **How large will maps be?** SPEC.md gives no size. A view is quick at 100 by 100 cells, and takes
  most of a minute at 1,000 by 1,000. Maps like that would need a limit on how far one sees, or a
  sweep in place of a line to each cell.

## Rules that must always hold
1. If I can see you, you can see me, and we have the same cover from each other.
2. Nobody sees into or out of a sealed room, not even through the point where two walls meet.
3. Only a wall or a closed door across the straight line hides a cell, and only one near that line
   gives cover. Rounding never decides it.
4. A line that grazes a wall gets the same answer however the map is turned or mirrored.
5. A closed door is as good as a wall, and an open door is as good as nothing. Working one door
   changes nothing else on the map.
6. The view from a cell has every cell that can be seen from it, and no other.

## Other rules
- A cell sees itself, with no cover, and is part of its own view.
- Opening a door that's open, or closing one that's closed, is no mistake. Asking the command to both
  open and close the same door is refused.
- Above a drawing, only the last three digits of each column's number are shown.
- A map file that isn't UTF-8 counts as a file that can't be read, and not as a mistake in the map,
  even if the bytes at fault are in a comment.
- A map's top wall sets its width, and the first line with a mistake is the one that's reported. If a
  line is missing or extra, so that rows and lines of edges don't pair up, no line is named.
