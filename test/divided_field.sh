#!/bin/sh
# Runs the built program, $PROGRAM, on a large field that's cut in two. It starts in an empty
# folder.
set -eu
. "$(dirname "$0")/support/maps.sh"

# A field of 300 by 300 cells, cut in two below row 149 by a wall with a closed door at 150,150,nw.
# That door is in line 301, and takes the place of its 151st /.
rooms 300 300 150 | sed '301s|/|+|151' > field

# With the door closed, each half sees all of itself and nothing of the other.
"$PROGRAM" list field 150,0 > north
test "$(wc -l < north)" -eq 45000
test "$(tail -n 1 north | cut -d ' ' -f 1)" = 299,149
"$PROGRAM" list field 0,299 > south
test "$(wc -l < south)" -eq 45000
test "$(head -n 1 south | cut -d ' ' -f 1)" = 0,150

test "$("$PROGRAM" look field 150,0 150,298)" = hidden
test "$("$PROGRAM" look field 150,0 150,298 --open 150,150,nw)" = "visible, with medium cover"

"$PROGRAM" view field 150,0 > drawing
test "$(wc -l < drawing)" -eq 603

code=0
"$PROGRAM" view missing 0,0 2> error || code=$?
test "$code" -eq 2
grep -q 'no such file or folder' error
