import ./hex { Side }

type Small = Int where -1 <= it <= 3
data Placing { column: Small, row: Small, side: Side, barrier: Barrier }

test "a board agrees with a plain map of edges" (placings: List<Placing>) {
  var board = Board(3, 3), model = Map<Edge, Barrier>()
  cells = [0, 1, 2].flat_map(row => [0, 1, 2].map(column => Cell(column, row)))
  for cell in cells {
    for side in Side.all {
      if cells.has(cell.neighbor(side)) { model[cell.edge(side)] = :nothing }
    }
  }

  for placing in placings {
    edge = Cell(placing.column, placing.row).edge(placing.side)
    if model.has(edge) {
      board.place(edge, placing.barrier)
      model[edge] = placing.barrier
      model[edge.flipped()] = placing.barrier
    } else if cells.has(edge.cell) {
      expect board.place(edge, placing.barrier) fails :on_rim(_)
    } else {
      expect board.place(edge, placing.barrier) fails :off_map(_)
    }
  }

  for cell in cells {
    for side in Side.all {
      expect board.barrier(cell.edge(side)) == (model.get(cell.edge(side)) else :wall)
    }
  }
}

test "a door can be worked from either side" {
  var board = Board(2, 1)
  door = Cell(0, 0).edge(:e)
  board.place(door, :closed_door)
  board.set_door(door.flipped(), is_open: true)
  board.set_door(door, is_open: true)
  expect board.barrier(door) == :open_door
  board.set_door(door, is_open: false)
  expect board.barrier(door.flipped()) == :closed_door
}

test "only a door can be opened or closed" {
  var board = Board(3, 1)
  board.place(Cell(0, 0).edge(:e), :wall)
  before = board
  edge = Cell(each(-1, 0, 1, 2, Int.max_value()), 0).edge(:e)
  expect board.set_door(edge, is_open: each(true, false)) fails :no_door(_)
  expect board == before
}

test "a refusal names the cell or the edge that's at fault" {
  var board = Board(2, 1)
  rim = Cell(1, 0).edge(:e)
  expect board.place(rim, :open_door) fails :on_rim(Edge {
    cell: Cell { column: 1, row: 0 },
    side: :e,
  })

  expect board.place(rim.flipped(), :open_door) fails :off_map(Cell { column: 2, row: 0 })
  expect "{Problem.on_rim(rim)}" == "edge 1,0,e is on the map's rim, which is always a wall"
}
