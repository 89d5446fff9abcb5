# hexsight

A library that works out sight and cover on a hexagonal game map with walls and doors, and a small
command that drives it. Both directions always agree, and all of its arithmetic is in whole numbers.

## The command

`stet build` writes it to tmp/main.

```
$ tmp/main view maps/tower.txt 1,3 --open 6,3,w
    0   1   2   3   4   5   6   7   8   9  10
   / \ / \ / \ / \ / \ / \ / \ / \ / \ / \ / \
0 | .   .   .   .       .   .   .   .   .   1 |
   \                                           \
1   | .   .   . | 1   .   .   .   1             |
   /                           / \ / \         /
2 | .   .   .   .   .   .   . |       |       |
   \                         /         \       \
3   | .   @   .   .   .   . ' .   .   . |       |
   /                         \         /       /
4 | .   .   .   .   .   .   . |       |       |
   \             /             \ / \ '         \
5   | .   .   . |     2   .   .   1             |
   /                                           /
6 | .   .   .   .           2   1   .   .   1 |
   \ / \ / \ / \ / \ / \ / \ / \ / \ / \ / \ /
@ viewer   . exposed   1 light, 2 medium, 3 heavy cover   blank: hidden
$ tmp/main look maps/tower.txt 1,3 4,5
visible, with medium cover
$ tmp/main list maps/tower.txt 7,3 --close 8,4,se
7,2 exposed
8,2 exposed
6,3 exposed
7,3 exposed
8,3 exposed
7,4 exposed
8,4 exposed
```

`--open` and `--close` can be repeated, and never change the file. The exit code is 0 for an answer,
even "hidden", 1 for a mistake in the map, 2 for a wrong argument or a file that can't be read, and 3
if output was lost. If the reader of a pipe goes away, as `head` does, it's 141.

## Maps

A cell is `COLUMN,ROW`, from `0,0` at the top left, and odd rows lie half a cell to the right. An edge
is a cell and one of its sides, `e`, `se`, `sw`, `w`, `nw` or `ne`, so `1,0,e` and `2,0,w` are the same.

A map file is a picture. This one has two rows of three cells:

```
# Blank lines and lines that begin with # are skipped.
 / \ / \ / \
| .   . | . |
 \     + \ / \
  | . ' .   . |
   \ / \ / \ /
```

Each cell is a `.`. Midway between two cells there's a space, a wall (`|`, `/` or `\`, as it slants), a
closed door (`+`) or an open one (`'`). The rim is always a wall.

## The rules

- **Sight.** A target is visible if the line between the two centers is clear of walls and closed
  doors.
- **Grazing.** A line is clear if it would cross none of them when moved a hair to its left, or else
  a hair to its right. So it may brush the end of a wall or run along its face. It can't pass where
  two walls meet across it, or between walls that it touches on opposite sides.
- **Cover.** Picture a figure half as wide as a cell. Six more lines, three on each side of the center
  line and parallel to it, divide that width evenly. The target is `exposed` if none is blocked, and
  has `light` cover for 1 or 2, `medium` for 3 or 4, and `heavy` for 5 or 6. A wall counts anywhere
  along the way, so both cells have the same cover.

## The library

Add it to your project with `stet add DIR games/hexsight`, where DIR is this folder. You can then
import the four modules at its top: hexsight.stet, board.stet, hex.stet and picture.stet.

```stet
import games/hexsight
import games/hexsight/board { Board }
import games/hexsight/hex { Cell }

test "a guard behind a door" {
  var map = Board(8, 5)  // Or picture.parse(text).
  door = Cell(3, 2).edge(:e)
  map.place(door, :closed_door)
  expect hexsight.look(map, Cell(1, 2), Cell(6, 2)) == :hidden

  map.set_door(door, is_open: true)
  expect hexsight.look(map, Cell(1, 2), Cell(6, 2)) == :visible(:exposed)
  expect hexsight.can_see(map, Cell(6, 2), Cell(1, 2))
  expect hexsight.view(map, Cell(1, 2)).get(Cell(6, 2)) == :exposed
}
```

A call fails with a `board.Problem` for a cell that's off the map, a change to the rim, or a door that
isn't there. A map may have up to 100 million rows or columns, which keeps the arithmetic in 64 bits.
A view follows a line to each cell, so its time grows with the number of cells times the map's longer
side. From a corner of an open field it takes about 0.05 s for 100 by 100 cells, but 3 s for as many
in one row, and 50 s for 1,000 by 1,000.

## What's proved, and what's tested

Proved, for every map and every pair of cells on it:

- Both directions give the same sight and the same cover (src/laws.stet).
- Nobody sees into or out of a sealed room, whatever its shape.
- A closed door acts as a wall, and an open one as nothing. Building a wall or closing a door never
  reveals a cell or takes cover away.
- Turning, mirroring or moving a map changes no answer (src/symmetry.stet). A turned map is no
  rectangle, so this is about its copy on another map, with walls where its rim was.
- All of an empty map is in view (src/open_ground.stet). On any map, two cells see each other if no
  wall or closed door stands inside the rectangle of rows and columns that they span. They have no
  cover if that still holds when it's one cell wider all round, with the rim counted as a wall.
- A cell sees itself, with no cover. Two neighbors are hidden if the edge between them has a wall or a
  closed door, and otherwise see each other with no cover.
- Sight and cover are exactly what the rules above say, as src/rules.stet and src/geometry.stet write
  them down, on cells that are regular hexagons (hexsight.stet). A view has just the visible cells,
  each with its cover. Given enough memory, these calls always end, never overflow or panic, and
  refuse only cells that are off the map.
- Changing one edge changes no other, and a change that's refused changes nothing (board.stet).
  The rim is always a wall.
- Changing an edge or reading a map never panics, whatever the edge or the text.

Of the command, it's proved only that it never exits with 0 after a write of its output has failed.
These are only tested:

- That `crosses`, in src/geometry.stet, is what it means for a line to cross an edge, and that the
  lines for cover lie where the rules put them. The tests compare the answers with a separate model
  that intersects segments, on maps of up to 30 by 30 cells.
- That a map is read as it's drawn, that any other text is refused, and which line is blamed.
- The order of a view, and which `Problem` a refusal names.
- The rest of the command: its drawing, which is compared with a separate model, its lists, doors,
  messages and exit codes, and the session shown above.
- That another project can add the library and run the example above.

Checked at run time: `Board(columns, rows)` panics unless both are from 1 to 100 million. A cell's own
arithmetic, such as `neighbor` or an edge's `flipped`, panics if it overflows, which takes a cell far
off any map.
