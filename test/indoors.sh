#!/bin/sh
# Runs the built program, $PROGRAM, on large maps of sealed rooms. It starts in an empty folder.
set -eu

# Draws a map of $1 by $1 cells, walled into rooms of $2 columns and $3 rows. $1 and $3 are even.
rooms() {
  awk -v n="$1" -v wide="$2" -v high="$3" '
  function repeat(text, n,  all) { while (n-- > 0) all = all text; return all }
  BEGIN {
    cells = "|" repeat(repeat(" .  ", wide - 1) " . |", n / wide)
    gap = repeat(" ", 4 * wide - 1)
    print repeat(" / \\", n)
    for (row = 0; row < n; row++) {
      print (row % 2 ? "  " : "") cells
      if (row == n - 1) print "  " repeat(" \\ /", n)
      else if (row % high == high - 1) print repeat(" / \\", n) " /"
      else if (row % 2) print " /" repeat(gap "/", n / wide)
      else print " \\" repeat(gap "\\", n / wide)
    }
  }'
}

# Each takes about 0.1 s of processor time, but over 10 s if sealed cells are looked at.
fog() { (ulimit -t 5; "$PROGRAM" fog map units blue "$@"); }

# Counts the cells that a drawing shows, leaving out its legend.
seen() { sed '$d' drawing | tr -cd '.@' | wc -c; }

rooms 1000 10 10 > map
awk 'BEGIN { for (i = 0; i < 100; i++) print "b" i, "blue", i * 373 % 1000 "," i * 10 + i % 7 }' > units
fog > drawing
test "$(seen)" -eq 10000
fog --range 20 | cmp - drawing
fog --range 2000 | cmp - drawing

rooms 300 150 300 > map
awk 'BEGIN { for (i = 0; i < 100; i++) print "b" i, "blue", i * 37 % 150 "," i * 3 }' > units
fog > drawing
test "$(seen)" -eq 45000
fog --range 2000 | cmp - drawing
