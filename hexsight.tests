import ./src/boards { Lookout, cells_of, scatter, seal }
import ./hex { Edge, Side }
import ./src/model

// A map of 9 by 9 cells, with walls on the edges that are listed.
fn walled(edges: Str) -> Board {
  var map = Board(9, 9)
  for word in edges.words() { map.place(Edge.read(word) else panic("not an edge"), :wall) }
  map
}

test "a wall across the line hides the target" {
  expect not can_see(walled("3,4,e"), Cell(1, 4), Cell(7, 4))
  expect can_see(walled("0,4,e 7,4,e 3,4,ne 3,4,se"), Cell(1, 4), Cell(7, 4))
}

// The line from 4,2 to 4,4 runs along the edge 3,3,e, and through the corner at each of its ends.
test "a line may graze walls on one side" {
  walls = each("3,3,e", "4,2,sw", "4,2,se", "4,2,sw 3,3,e 4,4,nw", "4,2,se 3,3,e 4,4,ne")
  expect can_see(walled(walls), Cell(4, 2), Cell(4, 4))
}

test "a line can't pass where walls meet, or between walls that it touches on both sides" {
  walls = each("4,2,sw 4,2,se", "4,4,nw 4,4,ne", "4,2,sw 3,3,e 4,4,ne", "4,2,sw 4,4,ne")
  expect not can_see(walled(walls), Cell(4, 2), Cell(4, 4))
}

test "a line can't slip around a wall that reaches the rim" {
  expect can_see(walled(""), Cell(0, 0), Cell(0, 2))
  expect not can_see(walled("0,0,se"), Cell(0, 0), Cell(0, 2))
}

test "a door blocks sight only while it's closed" {
  var map = walled("")
  map.place(Cell(3, 4).edge(:e), :closed_door)
  expect not can_see(map, Cell(1, 4), Cell(7, 4))
  map.set_door(Cell(3, 4).edge(:e), is_open: true)
  expect can_see(map, Cell(1, 4), Cell(7, 4))
}

test "a cell off the map is refused" {
  outside = each(Cell(-1, 0), Cell(9, 0), Cell(0, 9), Cell(Int.max_value(), Int.min_value()))
  expect can_see(walled(""), outside, Cell(0, 0)) fails :off_map(_)
  expect can_see(walled(""), Cell(0, 0), outside) fails :off_map(_)
  expect view(walled(""), outside) fails :off_map(_)
  expect shelter(walled(""), outside, Cell(0, 0)) fails :off_map(_)
  expect shelter(walled(""), Cell(0, 0), outside) fails :off_map(_)
}

fn check_against_model(map: Board, viewer: Cell) {
  walls = model.walls_of(map)
  for target in cells_of(map) {
    expected = model.look(walls, viewer, target)
    expect can_see(map, viewer, target) == (expected != :hidden)
    expect look(map, viewer, target) == expected
    expect look(map, target, viewer) == expected
    expect shelter(map, viewer, target) == model.shelter(walls, viewer, target)
    expect shelter(map, target, viewer) == model.shelter(walls, target, viewer)
    if expected is :visible(cover) {
      expect shelter(map, viewer, target) is some(less) and Int(less) <= Int(cover)
    }
  }
}

test "sight, cover and shelter agree with the model, both ways" (lookout: Lookout) {
  (map, viewer) = lookout.build()
  check_against_model(map, viewer)
}

test "long lines agree with the model too" {
  check_against_model(scatter(30, 30, clutter: 3, seed: 1), each(Cell(0, 0), Cell(14, 17)))
}

test "nobody sees into a sealed room of any shape" (is_inside: [Bool; 25]) {
  var map = Board(5, 5)
  room = cells_of(map).filter(cell => is_inside[5 * cell.row + cell.column])
  outside = cells_of(map).filter(cell => not room.has(cell))
  seal(edit map, room)
  for viewer in outside {
    for target in room { expect not can_see(map, viewer, target) }
  }
}

test "cover grows as walls close in on the line" {
  expect look(walled(""), Cell(4, 2), Cell(4, 6)) == :visible(:exposed)
  expect look(walled("3,4,ne"), Cell(1, 4), Cell(7, 5)) == :visible(:exposed)
  expect look(walled("1,4,se"), Cell(1, 4), Cell(7, 5)) == :visible(:light)
  expect look(walled("4,2,sw"), Cell(4, 2), Cell(4, 6)) == :visible(:medium)
  expect look(walled("2,4,se 3,4,e"), Cell(1, 4), Cell(7, 5)) == :visible(:heavy)
}

test "a straight corridor, a wall behind the target and a wall seen end on give no cover" {
  corridor = "3,4,nw 3,4,ne 4,4,nw 4,4,ne 3,4,sw 3,4,se 4,4,sw 4,4,se"
  expect look(walled(corridor), Cell(1, 4), Cell(7, 4)) == :visible(:exposed)
  expect look(walled("4,4,se 4,4,sw"), Cell(4, 2), Cell(4, 4)) == :visible(:exposed)
  expect look(walled("3,3,e"), Cell(4, 2), Cell(4, 4)) == :visible(:exposed)
}

test "a cell sees itself, and a neighbor through a doorway, with no cover" {
  map = walled("4,4,se 4,4,sw 4,4,w 4,4,nw 4,4,ne 5,4,nw 5,4,sw")
  expect look(map, Cell(4, 4), each(Cell(4, 4), Cell(5, 4))) == :visible(:exposed)
}

// A walk from the middle of the map. Turning or mirroring each of its steps does that to its end.
type Walk = List<Side> where it.size <= 3
type Turns = Int where 0 <= it < 6
data Symmetry { turns: Turns, is_mirrored: Bool }

fn Symmetry.side(self, side: Side) -> Side {
  Side.all[(@turns + if @is_mirrored { 6 - Int(side) } else { Int(side) }) % 6]
}

fn Symmetry.cell(self, walk: Walk) -> Cell {
  var cell = Cell(4, 4)
  for side in walk { cell = cell.neighbor(@side(side)) }
  cell
}

test "turning or mirroring the map changes no answer" (
  walls: List<(Walk, Side)>,
  cells: [Walk; 6],
  symmetry: Symmetry,
) {
  answers = [Symmetry { turns: 0, is_mirrored: false }, symmetry].map(change => {
    var map = Board(9, 9)
    for (walk, side) in walls { map.place(change.cell(walk).edge(change.side(side)), :wall) }
    cells.flat_map(from => cells.map(to => look(map, change.cell(from), change.cell(to))))
  })

  expect answers[0] == answers[1]
}

// Where a cell ends up when the way to it from 0,0 is turned or mirrored, and begins at `start`.
fn Symmetry.moved(self, cell: Cell, start: Cell) -> Cell {
  var at = start
  for row in 0..cell.row {
    at = at.neighbor(@side(if row % 2 == 0 { :se } else { :sw }))
  }

  for _ in 0..cell.column { at = at.neighbor(@side(:e)) }
  at
}

// Copies a whole map, its rim included, turned or mirrored onto one that's large enough to hold it
// any way round. The view from the viewer's new place has to be the old view, moved, with the
// same distances and shelter.
fn check_symmetry(map: Board, viewer: Cell, symmetry: Symmetry, is_on_odd_row: Bool) {
  span = 2 * (map.columns + map.rows)
  start = Cell(span, if is_on_odd_row { span + 1 } else { span })
  var image = Board(2 * span + 1, 2 * span + 1)
  for cell in cells_of(map) {
    for side in Side.all {
      edge = symmetry.moved(cell, start).edge(symmetry.side(side))
      image.place(edge, map.barrier(cell.edge(side)))
    }
  }

  expected = view(map, viewer).map((cell, cover) => (symmetry.moved(cell, start), cover))
  expect view(image, symmetry.moved(viewer, start)) == Map.of_pairs(expected)

  new_viewer = symmetry.moved(viewer, start)
  for cell in cells_of(map) {
    new_cell = symmetry.moved(cell, start)
    expect new_viewer.distance(new_cell) == viewer.distance(cell)
    expect shelter(image, new_viewer, new_cell) == shelter(map, viewer, cell)
  }
}

test "turning or mirroring a whole map moves its views with it" (
  lookout: Lookout,
  symmetry: Symmetry,
  is_on_odd_row: Bool,
) {
  (map, viewer) = lookout.build()
  check_symmetry(map, viewer, symmetry, is_on_odd_row)
}

test "long lines get the same answers in all twelve orientations" {
  symmetry = Symmetry { turns: each(0..6), is_mirrored: each(false, true) }
  map = scatter(24, 20, clutter: 3, seed: 1)
  check_symmetry(map, each(Cell(0, 0), Cell(13, 11)), symmetry, is_on_odd_row: true)
}

test "a view lists the cells that the model sees, in order" (lookout: Lookout) {
  (map, viewer) = lookout.build()
  walls = model.walls_of(map)
  expected = cells_of(map).filter_map(cell => {
    if model.look(walls, viewer, cell) is :visible(cover) { (cell, cover) } else { none }
  })

  expect view(map, viewer).map((cell, cover) => (cell, cover)) == expected
}

test "all of an empty map is in view" (lookout: Lookout) {
  (map, viewer) = lookout.build()
  expect view(Board(map.columns, map.rows), viewer).size == map.columns * map.rows
}

test "a range hides what's farther away, and changes nothing else" (lookout: Lookout, steps: u8) {
  (map, viewer) = lookout.build()
  range = Int(steps) % 10
  distances = model.distances(map, viewer)
  in_range = cells_of(map).filter(cell => distances.get(cell) is some(far) and far <= range)
  for cell in cells_of(map) {
    expected = if in_range.has(cell) { look(map, viewer, cell) } else { :hidden }
    expect look(map, viewer, cell, range) == expected
    expect look(map, cell, viewer, range) == expected
    expect can_see(map, viewer, cell, range) == (expected != :hidden)
    expect shelter(map, viewer, cell, range)
      == if in_range.has(cell) { shelter(map, viewer, cell) } else { none }
  }

  expect view(map, viewer, range).map((cell, cover) => (cell, cover))
    == view(map, viewer).map((cell, cover) => (cell, cover)).filter(seen => in_range.has(seen.0))
}

test "the shortest range shows one cell, and the longest shows them all" {
  viewer = each(Cell(0, 0), Cell(3, 5), Cell(8, 8))
  expect view(walled(""), viewer, range: 0).keys() == [viewer]
  expect view(walled(""), viewer, range: Int.max_value()) == view(walled(""), viewer)
}

test "a cell off the map is refused even if it's out of range" {
  outside = each(Cell(9, 0), Cell(Int.max_value(), Int.min_value()))
  expect look(walled(""), Cell(0, 0), outside, range: 1) fails :off_map(_)
  expect view(walled(""), outside, range: 1) fails :off_map(_)
}

// This runs out of time if a view so much as visits each cell of the map.
test "the size of the map adds no work to a view with a range" {
  map = Board(1000, 1000)
  for row in 2..998 {
    for column in 2..998 by 50 { expect view(map, Cell(column, row), range: 1).size == 7 }
  }
}

test "a corner shelters only the one who stands at it" {
  map = walled("4,1,sw")
  expect look(map, Cell(4, 7), Cell(4, 1)) == :visible(:medium)
  expect shelter(map, Cell(4, 7), Cell(4, 1)) == :medium
  expect shelter(map, Cell(4, 1), Cell(4, 7)) == :exposed
  expect shelter(walled("4,1,sw 4,1,se"), Cell(4, 7), Cell(4, 1)) is none
}

test "a neighbor's far edge gives shelter, and the next one out gives only cover" {
  expect shelter(walled("4,2,se"), Cell(4, 7), Cell(4, 1)) == :medium
  expect shelter(walled("4,3,sw"), Cell(4, 7), Cell(4, 1)) == :exposed
  expect look(walled("4,3,sw"), Cell(4, 7), Cell(4, 1)) == :visible(:medium)
}

test "the rim gives shelter, but only nearby" {
  expect shelter(Board(3, 7), Cell(0, 4), Cell(0, 0)) == :medium
  expect shelter(Board(3, 7), Cell(1, 6), Cell(0, 0)) == :light
  expect shelter(Board(3, 7), Cell(0, 0), Cell(1, 6)) == :exposed
}
