# What the scripts in test/ share. They read this with `.`, and it isn't run by itself.

# Draws a map of $1 by $1 cells, walled into rooms of $2 columns and $3 rows. $1 and $3 are even.
rooms() {
  awk -v n="$1" -v wide="$2" -v high="$3" '
  function repeat(text, n,  all) { while (n-- > 0) all = all text; return all }
  BEGIN {
    cells = "|" repeat(repeat(" .  ", wide - 1) " . |", n / wide)
    gap = repeat(" ", 4 * wide - 1)
    print repeat(" / \\", n)
    for (row = 0; row < n; row++) {
      print (row % 2 ? "  " : "") cells
      if (row == n - 1) print "  " repeat(" \\ /", n)
      else if (row % high == high - 1) print repeat(" / \\", n) " /"
      else if (row % 2) print " /" repeat(gap "/", n / wide)
      else print " \\" repeat(gap "\\", n / wide)
    }
  }'
}

# Counts the marks in the file `drawing` that are among the characters of $1, leaving out its legend.
marks() { sed '$d' drawing | tr -cd "$1" | wc -c; }
