import ./boards { cells_of, scatter, seal }
import ../hexsight { can_see, view }
import ../skirmish { Unit, seen_by }

fn cells_in(runs: [Run]) -> List<Cell> {
  runs.flat_map(run => List.filled_by(run.right - run.left, at => Cell(run.left + at, run.row)))
}

// The cells that can be walked to, found one at a time, in reading order.
fn room_of(map: Board, start: Cell) -> List<Cell> {
  var found = Set.of([start]), waiting: List<Cell> = [start]
  while waiting.pop() is some(cell) {
    for side in Side.all {
      if map.barrier(cell.edge(side)) is :wall | :closed_door { continue }
      if found.add(cell.neighbor(side)) { waiting.push(cell.neighbor(side)) }
    }
  }

  cells_of(map).filter(cell => found.has(cell))
}

test "with no range, a region has each cell of the room once, in order" (
  clutter: u8,
  seed: u32,
  at: u16,
) {
  (columns, rows) = each((12, 12), (2 * longest_run + 1, 2))
  map = scatter(columns, rows, clutter % 100, seed)
  viewer = cells_of(map)[at % (columns * rows)]
  expect cells_in(region_of(map, viewer, none)) == room_of(map, viewer)
}

test "with a range, a plain room is filled, and a cluttered one gets the whole window" {
  var map = Board(100, 100)
  room = cells_of(map).filter(cell => 45 <= cell.row < 55)
  seal(edit map, room)
  expect cells_in(region_of(map, Cell(50, 50), 30)) == room.filter(cell => 20 <= cell.column <= 80)
  expect cells_in(region_of(scatter(100, 100, 30, seed: 1), Cell(50, 50), 30)).size == 61 * 61
}

// The other tests' maps are too small for a fill with a range, or for a run to be cut.
test "on a wide map, views and teams have the cells that they see, in order" (
  clutter: u8,
  seed: u32,
  places: [u16; 3],
) {
  map = scatter(300, 2, clutter % 20, seed)
  cells = cells_of(map)
  range = each<Range?>(none, 140)
  units = places.map(at => Unit { name: "{at}", team: "blue", cell: cells[at % cells.size] })
  var expected = Set<Cell>()
  for unit in units {
    visible = cells.filter(cell => can_see(map, unit.cell, cell, range))
    expect view(map, unit.cell, range).keys() == visible
    expected.extend(visible)
  }

  expect seen_by(map, units, "blue", range).keys() == expected.keys()
}
