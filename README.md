# hexsight

hexsight settles who can see whom on a game map of hexagons with walls and doors, and how much cover
they have. It's a library for games, with a small command for trying out a map. Sight and cover
always agree in both directions, and rounding never decides them, since all of the arithmetic is in
whole numbers.

## Maps and cells

A map is a rectangle of hexagons, which are called cells. Walls and doors lie on the edges between
the cells, and a door blocks sight only while it's closed.

A map file is a picture. This one has two rows of three cells:

```
# Blank lines and lines that begin with # are skipped.
 / \ / \ / \
| .   . | . |
 \     + \ / \
  | . ' .   . |
   \ / \ / \ /
```

Each cell is a `.`. Midway between two cells there's a space, a wall (`|`, `/` or `\`, as it slants), a
closed door (`+`) or an open one (`'`). The map's outer rim is always a wall.

A cell is written as `COLUMN,ROW`, counting from `0,0` at the top left, and odd rows lie half a cell
to the right. An edge is written as a cell and one of its sides, which are `e`, `se`, `sw`, `w`, `nw`
and `ne`. So the wall in the top row above is both `1,0,e` and `2,0,w`.

## Finding what a cell sees

Run `stet build` in this folder, which writes the command to tmp/main. The examples use
maps/tower.txt, which is a tower in a yard.

`view` draws everything that's visible from one cell. It marks each visible cell with its cover,
which says how far walls partly shield it. Here the viewer stands at `1,3`, and the tower's west door
is opened first.

```
$ tmp/main view maps/tower.txt 1,3 --open 6,3,w
    0   1   2   3   4   5   6   7   8   9  10
   / \ / \ / \ / \ / \ / \ / \ / \ / \ / \ / \
0 | .   .   .   .       .   .   .   .   .   1 |
   \                                           \
1   | .   .   . | 1   .   .   .   1             |
   /                           / \ / \         /
2 | .   .   .   .   .   .   . |       |       |
   \                         /         \       \
3   | .   @   .   .   .   . ' .   .   . |       |
   /                         \         /       /
4 | .   .   .   .   .   .   . |       |       |
   \             /             \ / \ '         \
5   | .   .   . |     2   .   .   1             |
   /                                           /
6 | .   .   .   .           2   1   .   .   1 |
   \ / \ / \ / \ / \ / \ / \ / \ / \ / \ / \ /
@ viewer   . exposed   1 light, 2 medium, 3 heavy cover   blank: hidden
```

`look` says whether the first cell sees the second, and with how much cover.

```
$ tmp/main look maps/tower.txt 1,3 4,5
visible, with medium cover
```

`list` prints the cells that `view` would mark, one on each line, with their cover. Here the viewer
is shut inside the tower.

```
$ tmp/main list maps/tower.txt 7,3 --close 8,4,se
7,2 exposed
8,2 exposed
6,3 exposed
7,3 exposed
8,3 exposed
7,4 exposed
8,4 exposed
```

## Finding what a team sees

A unit is a piece that stands in a cell and belongs to a team. A units file, such as
maps/tower_units.txt, has a line `NAME TEAM COLUMN,ROW` for each unit, with one or more spaces between
the fields.

```
# Blank lines and lines that begin with # are skipped.
ann blue 1,3
orc red  4,5
```

Names and teams are made of ASCII letters, digits, `-` and `_`, and case matters. No two units have
the same name. Units may share a cell, and never block sight.

`contacts` prints each pair of units on different teams that see each other, in the file's order. A
line has the name and shelter of each, and then their distance. A unit's shelter is the cover that it
gets from the walls close to it.

```
$ tmp/main contacts maps/tower.txt maps/tower_units.txt
ann exposed orc medium 4
ann exposed wolf exposed 2
orc exposed bob exposed 2
orc exposed wolf exposed 4
bob exposed wolf light 6
```

`fog` draws a picture to hand to one team's player. It has the cells that any of the team's units
sees, their walls and doors, and the rim.

```
$ tmp/main fog maps/tower.txt maps/tower_units.txt blue --range 4 --close 8,4,se --nearest
    0   1   2   3   4   5   6   7   8   9  10
   / \ / \ / \ / \ / \ / \ / \ / \ / \ / \ / \
0 | .   .   .   .                             |
   \                                           \
1   | .   .   ! | .   .                         |
   /                                           /
2 | .   .   .   .   .   .   . |               |
   \                         /                 \
3   | .   @   .   .   .   . +                   |
   /                         \         /       /
4 | .   .   .   .   .   .   . |       | .     |
   \             /             \ / \ +         \
5   | .   .   . | .   !   .   .   .   .   .     |
   /                                           /
6 | .   .   .   .   .   .   @   .   .   .   . |
   \ / \ / \ / \ / \ / \ / \ / \ / \ / \ / \ /
@ team   ! enemy   . seen   blank: hidden
ann 1,3: wolf 2,1 2
bob 6,6: orc 4,5 2
```

A cell that holds both a friend and an enemy shows `!`. A wall between two unseen cells isn't drawn,
so the picture may lack the very wall that hides a cell.

With `--nearest`, `fog` prints the same picture, and adds a line for each of the team's units, in
the file's order. It has the unit's name and cell, and then its nearest enemy's name, cell and
distance. Of enemies that are equally near, the earliest in the file is named. Only enemies that
some unit of the team sees count, so the lines give no hidden one away. A line such as
`ann 1,3: no enemy` means that none is in sight.

## Options, mistakes and exit codes

Every command takes these options:

- `--open EDGE` and `--close EDGE` work a door before anything is looked at. They can be repeated, and
  never change the file.
- `--range N` hides the cells that are more than N steps away. Of several ranges the last counts, but
  any bad one is refused.

A mistake in a map is reported at the first line with which the lines so far are neither a map nor the
start of one, and a wrong character gets its column too. If the file only stops too soon, its last
line that isn't skipped is named, and the map is called unfinished. A file with nothing but skipped
lines has no line to name.

In both kinds of file, a line ends at LF, at CRLF or at a CR alone, in any mix, and at nothing else.
Line numbers count the same way, so CRLF is one ending.

The exit code is 0 for an answer, even "hidden" or no contacts, 1 for a mistake in the map or the
units file, 2 for a wrong argument, a team with no unit or a file that can't be read, and 3 if
output was lost. If the reader of a pipe goes away, as `head` does, it's 141.

## The rules

- **Sight.** A target is visible if the line between the two centers is clear of walls and closed
  doors.
- **Grazing.** A line is clear if it would cross none of them when moved a hair to its left, or else
  a hair to its right. So it may brush the end of a wall or run along its face. It can't pass where
  two walls meet across it, or between walls that it touches on opposite sides.
- **Cover.** Picture a figure half as wide as a cell. Six more lines, three on each side of the center
  line and parallel to it, divide that width evenly. The target is `exposed` if none is blocked, and
  has `light` cover for 1 or 2, `medium` for 3 or 4, and `heavy` for 5 or 6. A wall counts anywhere
  along the way, so both cells have the same cover.
- **Shelter.** A cell's shelter from one that sees it is the cover that it would have if the only
  walls and closed doors were those on its own edges and on those of the six cells around it. The
  rim counts, as it does for cover. Two cells may have different shelter from each other.
- **Range.** The distance between two cells is the fewest steps from neighbor to neighbor, ignoring
  walls. With a range, a cell that's farther than that is hidden. Without one, sight is unlimited.

## The library

Add it to your project with `stet add DIR games/hexsight`, where DIR is this folder. You can then
import the five modules at its top:

- hexsight.stet works out sight, cover, shelter and views.
- skirmish.stet works out which units are in contact, and what a team knows.
- board.stet holds a map, with its walls and doors.
- hex.stet has cells, edges and distances.
- picture.stet reads and draws map files.

```stet
import games/hexsight
import games/hexsight/board { Board }
import games/hexsight/hex { Cell }
import games/hexsight/skirmish { Unit }

test "a guard behind a door" {
  var map = Board(8, 5)  // Or picture.parse(text).
  door = Cell(3, 2).edge(:e)
  map.place(door, :closed_door)
  expect hexsight.look(map, Cell(1, 2), Cell(6, 2)) == :hidden

  map.set_door(door, is_open: true)
  expect hexsight.look(map, Cell(1, 2), Cell(6, 2)) == :visible(:exposed)
  expect hexsight.can_see(map, Cell(6, 2), Cell(1, 2))
  expect hexsight.view(map, Cell(1, 2)).get(Cell(6, 2)) == :exposed
}

test "an archer at a corner" {
  var map = Board(9, 9)
  map.place(Cell(4, 1).edge(:sw), :wall)
  archer = Unit { name: "ann", team: "blue", cell: Cell(4, 1) }
  orc = Unit { name: "orc", team: "red", cell: Cell(4, 7) }
  expect archer.cell.distance(orc.cell) == 6
  expect not hexsight.can_see(map, archer.cell, orc.cell, range: 5)
  expect hexsight.shelter(map, viewer: orc.cell, target: archer.cell) == :medium

  contact = skirmish.contacts(map, [archer, orc])[0]
  expect contact.first_shelter == :medium and contact.second_shelter == :exposed

  seen = skirmish.seen_by(map, [archer, orc], "red", range: 3)
  expect seen.get(orc.cell) == :friend and not seen.has(archer.cell)
  expect skirmish.known_map(map, seen).barrier(Cell(4, 1).edge(:sw)) == :nothing
  expect skirmish.nearest_enemies(map, [archer, orc], "red", seen)[0].threat is none

  in_daylight = skirmish.seen_by(map, [archer, orc], "red")
  nearest = skirmish.nearest_enemies(map, [archer, orc], "red", in_daylight)[0]
  expect nearest.unit == orc and nearest.threat == skirmish.Threat { enemy: archer, distance: 6 }
}
```

A call fails with a `board.Problem` for a cell that's off the map, a change to the rim, or a door that
isn't there. `picture.parse` fails with a `BadMap`, which names the mistake as the command does. A map
may have up to 100 million rows or columns, which keeps the arithmetic in 64 bits.

Like `fog`'s picture, `known_map` may lack the wall that hides a cell, so a game must work out sight
on the real map.

## What it costs

A view follows a line to each cell that's in range and isn't sealed off from the viewer. With a
range, its time grows with the cube of that, whatever the map's size: on open ground it's about
0.3 s for a range of 100. If the range is short or the ground is cluttered, it looks at the sealed
cells in range too, since that's quicker than finding them.

With no range, cells that walls and closed doors seal off cost nothing, but large rooms still do.
Rooms that are joined by a gap or an open door count as one.

- **A view** grows with the number of cells in the viewer's room, times the length of the lines to
  them. From a corner of an open field it takes about 0.05 s for 100 by 100 cells, but 3 s for as
  many in one row, and 50 s for 1,000 by 1,000.
- **`fog`** and `seen_by` follow a line from each of the team's units to each cell of its room that
  no earlier one sees. For a team of 100 on 1,000 by 1,000, that takes about 0.1 s in sealed rooms
  of 10 by 10, but 13 s if open doors join them all, and 7 s on an open field. Where a large room
  has much that stays hidden, each unit can add seconds, so a large team can take minutes.
- **`contacts`** considers every pair of units, and follows the line between each two enemies until
  it meets a wall. For two teams of 1,500 on 1,000 by 1,000, that takes about 0.5 s in those sealed
  rooms, and 27 s on an open field. Twice the units take four times as long. With a range of 10,
  30,000 units take 5 s.

Reading or drawing a map, and `known_map`, always cover all of it, which takes about 0.1 s at 1,000
by 1,000. `nearest_enemies` measures from each of the team's units to each enemy in sight, which
takes about 1 s for 15,000 of each, and a minute for 100,000.

## What's proved, and what's tested

The proofs are about the library, for every map and any cells or units on it. They rest on
src/geometry.stet, which defines when a line crosses an edge and where the lines for cover lie. That
those definitions match the rules above is only tested, against a separate model that intersects
segments, on maps of up to 30 by 30 cells.

These things are proved of sight, cover and shelter:

- They follow the rules above, as src/rules.stet writes them down, on cells that are regular
  hexagons. A view has just the visible cells, each with its cover (hexsight.stet).
- Both directions give the same sight, cover and distance (src/laws.stet).
- Nobody sees into or out of a sealed room, whatever its shape.
- A closed door acts as a wall, and an open one as nothing. Building a wall or closing a door never
  reveals a cell or takes cover away.
- Shelter is never more than cover. While a cell stays visible, only the walls and closed doors on
  it and on the six around it affect its shelter.
- Distance is the fewest steps. A range hides the cells that are farther, and changes no other
  answer (src/distance.stet).
- Turning, mirroring or moving a map changes no sight, cover, shelter or distance. A turned map is
  no rectangle, so this compares it with a copy inside another map, with walls where its rim was
  (src/symmetry.stet).
- Two cells in range see each other if there's no wall or closed door inside the rectangle of rows
  and columns that they span, so nothing on an empty map blocks sight. If the rectangle is still
  clear with one more cell all round, and that fits on the map, they have no cover
  (src/open_ground.stet).
- A cell sees itself, with no cover. Two neighbors in range see each other with no cover, unless
  there's a wall or a closed door between them, which hides them.

These are proved of teams:

- `contacts` has just the pairs of enemies that see each other, once each and in order, with their
  shelter and distance (skirmish.stet).
- `seen_by` has just the cells that the team sees, with who stands there. It shows an enemy exactly
  when that enemy is in contact with one of the team's units.
- `known_map` has just the rim, and the walls and doors of the cells that it's given.
- `nearest_enemies` has each of the team's units once, in order, with the nearest enemy in the cells
  that it's given, and its distance. It names the earliest of a tie, never a teammate, and nobody
  only if those cells hold no enemy.
- Those last three give nothing away. What they say of each cell, edge and unit is the same wherever
  unseen enemies stand, and whatever is inside a sealed room that holds none of the team's units
  (src/secrecy.stet). For this, give `known_map` and `nearest_enemies` what `seen_by` finds for the
  same team, map and units. Cells kept from an earlier turn can reveal what's hidden now.

These are proved of maps, and of failures:

- Changing one edge changes no other, and a change that's refused changes nothing. The rim is always
  a wall (board.stet).
- Changing an edge or reading a map never panics, whatever the edge or the text.
- Given enough memory, the calls for sight, cover, shelter, views and teams always end, never
  overflow or panic, and refuse only cells or units that are off the map.
- The command never exits with 0 after a write of its output has failed.

These are only tested:

- The command's drawings, lists, doors, range, messages and exit codes are as described, and the
  examples above print what they show. `fog` prints no more than the library lets a team know, and
  `--nearest` leaves the picture above its lines as it was.
- Maps and units files are read as they're written, with any line endings. Any other text is refused,
  and the right line is blamed.
- The map's size adds no work to a view with a range. It's proved only that the rectangle of cells to
  look at is at most 2N + 1 across, for a range of N (src/window.stet).
- Sealed cells add no time when there's no range. It's proved only that none of the cells that are
  then chosen to be looked at is sealed off from the viewer (src/region.stet).
- A view lists its cells row by row, and a refusal names the right `Problem`.
- Another project can add the library and run the example above.

A few things are checked at run time. `Board(columns, rows)` panics unless both are from 1 to 100
million. A cell's own arithmetic, such as `neighbor`, `distance` or an edge's `flipped`, panics if it
overflows, which takes a cell far off any map. A negative range, passed to the library, panics too.
