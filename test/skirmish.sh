#!/bin/sh
# Runs the built program, $PROGRAM, on a large skirmish. It starts in an empty folder.
set -eu
. "$(dirname "$0")/support/maps.sh"

# An open field of 1,000 by 1,000 cells.
rooms 1000 1000 1000 > field

# 1,600 blue units, 25 cells apart, each with a red one 10 cells to its east.
awk 'BEGIN {
  for (row = 12; row < 1000; row += 25) for (column = 12; column < 1000; column += 25) {
    print "b" column "-" row, "blue", column "," row
    print "r" column "-" row, "red", column + 10 "," row
  }
}' > units

# There are 331 cells within 10 steps of a cell.
test "$("$PROGRAM" list field 500,500 --range 10 | wc -l)" -eq 331
"$PROGRAM" view field 500,500 --range 10 > drawing
test "$(marks .)" -eq 330

"$PROGRAM" contacts field units --range 10 > found
test "$(wc -l < found)" -eq 1600
test "$(tail -n 1 found)" = "b987-987 exposed r987-987 exposed 10"
"$PROGRAM" contacts field units --range 9 > found
test ! -s found

"$PROGRAM" fog field units blue --range 10 > drawing
test "$(wc -l < drawing)" -eq 2003
test "$(marks @)" -eq 1600
test "$(marks !)" -eq 1600
test "$(marks .)" -eq $((1600 * 329))

"$PROGRAM" fog field units blue --range 10 --nearest > longer
awk '$2 == "blue" { blue = $1 " " $3 } $2 == "red" { print blue ":", $1, $3, 10 }' units > lines
cat drawing lines | cmp - longer
test "$("$PROGRAM" fog field units blue --range 9 --nearest | grep -c ': no enemy$')" -eq 1600
