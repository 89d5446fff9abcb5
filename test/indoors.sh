#!/bin/sh
# Runs the built program, $PROGRAM, on large maps of sealed rooms. It starts in an empty folder.
set -eu
. "$(dirname "$0")/support/maps.sh"

# Each takes about 0.1 s of processor time, but over 10 s if sealed cells are looked at.
fog() { (ulimit -t 5; "$PROGRAM" fog map units blue "$@"); }

rooms 1000 10 10 > map
awk 'BEGIN { for (i = 0; i < 100; i++) print "b" i, "blue", i * 373 % 1000 "," i * 10 + i % 7 }' > units
fog > drawing
test "$(marks .@)" -eq 10000
fog --range 20 | cmp - drawing
fog --range 2000 | cmp - drawing

rooms 300 150 300 > map
awk 'BEGIN { for (i = 0; i < 100; i++) print "b" i, "blue", i * 37 % 150 "," i * 3 }' > units
fog > drawing
test "$(marks .@)" -eq 45000
fog --range 2000 | cmp - drawing
