import ../board { Barrier }
import ./boards { Battle, Lookout, Post, cells_of, scatter }
import ../hex { Side }
import ./model

// Where each side of a cell is drawn: lines down and characters across from the cell's own mark.
table stroke(side: Side) -> (Int, Int, Char) {
  :e  => (0, 2, '|')
  :se => (1, 1, '/')
  :sw => (1, -1, '\\')
  :w  => (0, -2, '|')
  :nw => (-1, -1, '/')
  :ne => (-1, 1, '\\')
}

fn write_ending_at(edit line: List<Char>, last: Int, number: Int) {
  digits = "{number}".char_list()
  for at, digit in digits { line[last + 1 - digits.size + at] = digit }
}

// A model of a drawing, which paints one cell at a time on a blank sheet. `margin` is the number of
// digits in the last row's number.
fn paint(
  map: Board,
  margin: Int,
  mark_of: fn(Cell) -> Char,
  shows: fn(Cell, Side) -> Bool,
) -> Text {
  var sheet = List.filled(2 * map.rows + 2, List.filled(margin + 4 * map.columns + 4, Char(' ')))
  for cell in cells_of(map) {
    line = 2 * cell.row + 2
    at = margin + 3 + 4 * cell.column + 2 * (cell.row % 2)
    if cell.row == 0 { write_ending_at(edit sheet[0], at, cell.column % 1000) }
    write_ending_at(edit sheet[line], margin - 1, cell.row)
    sheet[line][at] = mark_of(cell)
    for side in Side.all {
      if not shows(cell, side) { continue }
      (down, across, wall) = stroke(side)
      sheet[line + down][at + across] = match map.barrier(cell.edge(side)) {
        :nothing => ' '
        :wall => wall
        :closed_door => '+'
        :open_door => '\''
      }
    }
  }

  sheet.map(line => "{line.map(char => "{char}").join("").trim_end()}\n").join("")
}

fn painted(map: Board, viewer: Cell, margin: Int) -> Text {
  walls = model.walls_of(map)
  sheet = paint(
    map,
    margin,
    cell => match model.look(walls, viewer, cell) {
      _ if cell == viewer => '@'
      :visible(cover) => ".123".char_list()[Int(cover)]
      :hidden => ' '
    },
    (_, _) => true,
  )

  sheet + "@ viewer   . exposed   1 light, 2 medium, 3 heavy cover   blank: hidden\n"
}

test "a view's picture agrees with the model" (lookout: Lookout) {
  (map, viewer) = lookout.build()
  expect view(map, viewer, range: none) == painted(map, viewer, margin: 1)
}

// From 0,0, this has cells with every grade of cover, and hidden ones.
fn yard() -> Board {
  var map = Board(7, 3)
  map.place(Cell(1, 0).edge(:se), :wall)
  map.place(Cell(2, 0).edge(:e), :closed_door)
  map
}

test "each grade of cover has its own mark" {
  expect view(yard(), Cell(0, 0), range: none) == painted(yard(), Cell(0, 0), margin: 1)
  expect view(yard(), Cell(0, 0), range: none).lines()[..8] == [
    `    0   1   2   3   4   5   6`,
    `   / \ / \ / \ / \ / \ / \ / \`,
    `0 | @   .   . +               |`,
    `   \     /                     \`,
    `1   | .   2           2   3   3 |`,
    `   /                           /`,
    `2 | 2   .   1   2             |`,
    `   \ / \ / \ / \ / \ / \ / \ /`,
  ]
}

test verdict {
  :hidden            => "hidden\n"
  :visible(:exposed) => "visible, with no cover\n"
  :visible(:light)   => "visible, with light cover\n"
  :visible(:medium)  => "visible, with medium cover\n"
  :visible(:heavy)   => "visible, with heavy cover\n"
}

test "the margin is as wide as the last row's number" {
  (rows, margin) = each((10, 1), (11, 2), (100, 2), (101, 3))
  map = scatter(2, rows, clutter: 5, seed: 1)
  expect view(map, Cell(1, 9), range: none) == painted(map, Cell(1, 9), margin)
}

test "only the last three digits of a column's number are shown" {
  header = view(Board(1002, 1), Cell(0, 0), range: none).lines()[0]
  expect header.starts_with("    0   1   2   3   4   5   6   7   8   9  10  11")
  expect header.ends_with(" 998 999   0   1")
  expect header.size == 1 + 4 * 1002
}

test "a list names each grade of cover, and leaves out hidden cells" {
  expect list(yard(), Cell(0, 0), range: none).lines().join("; ")
    == "0,0 exposed; 1,0 exposed; 2,0 exposed; 0,1 exposed; 1,1 medium; 4,1 medium; 5,1 heavy; "
      + "6,1 heavy; 0,2 medium; 1,2 exposed; 2,2 light; 3,2 medium"
}

test "a team's picture agrees with the model" (battle: Battle) {
  (map, units, range) = battle.build()
  seen = model.seen_by(map, units, "blue", range)
  sheet = paint(
    map,
    1,
    cell => if seen.get(cell) is some(occupant) { ".@!".char_list()[Int(occupant)] } else { ' ' },
    (cell, side) => seen.has(cell) or not map.has(cell.neighbor(side)),
  )

  expect fog(map, units, "blue", range) == sheet + "@ team   ! enemy   . seen   blank: hidden\n"
}

test "a team's picture is the same wherever unseen enemies stand" (battle: Battle) {
  (map, units, range) = battle.build()
  seen = model.seen_by(map, units, "blue", range)
  in_sight = units.filter(unit => seen.has(unit.cell))
  lurkers = cells_of(map)
    .filter(cell => not seen.has(cell))
    .map(cell => Unit { name: "{cell}", team: "red", cell })
  for names_nearest in [false, true] {
    expected = fog(map, units, "blue", range, names_nearest)
    expect fog(map, in_sight, "blue", range, names_nearest) == expected
    expect fog(map, lurkers + in_sight, "blue", range, names_nearest) == expected
  }
}

test "a team's picture is the same whatever is inside a sealed room" (
  battle: Battle,
  is_inside: [Bool; 49],
  seed: u32,
  guests: [Post; 4],
) {
  (start, everyone, range) = battle.build()
  room = cells_of(start).filter(cell => is_inside[7 * cell.row + cell.column])
  units = everyone.filter(unit => unit.team != "blue" or not room.has(unit.cell))

  // Seal the room on both maps, and furnish it differently on the second.
  furniture = scatter(start.columns, start.rows, clutter: 50, seed)
  var one = copy start, other = copy start
  for cell in room {
    for side in Side.all {
      edge = cell.edge(side)
      if not start.is_inner(edge) { continue }
      if room.has(cell.neighbor(side)) {
        other.place(edge, furniture.barrier(edge))
      } else if not start.barrier(edge).blocks_sight {
        one.place(edge, :closed_door)
        other.place(edge, :closed_door)
      }
    }
  }

  inside = guests
    .map(post => post.unit_on(start))
    .filter(unit => unit.team != "blue" and room.has(unit.cell))
  outside = units.filter(unit => not room.has(unit.cell))
  for names_nearest in [false, true] {
    expect fog(other, inside + outside, "blue", range, names_nearest)
      == fog(one, units, "blue", range, names_nearest)
  }
}
