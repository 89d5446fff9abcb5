// Generated boards for the other tests.
import random
import ../board { Barrier, Board }
import ../hex { Cell, Side }

type Length = Int where 1 <= it <= 7
type Percent = Int where 0 <= it <= 50

// `clutter` is the chance that an edge gets a barrier.
pub data Plan { columns: Length, rows: Length, clutter: Percent, seed: u32 }

pub fn cells_of(map: Board) -> List<Cell> {
  var cells = List<Cell>()
  for row in 0..map.rows {
    for column in 0..map.columns { cells.push(Cell(column, row)) }
  }

  cells
}

pub fn scatter(columns: Int, rows: Int, clutter: Int, seed: u32) -> Board {
  var map = Board(columns, rows), rng = random.new(seed)
  for cell in cells_of(map) {
    for side in [Side.e, Side.se, Side.sw] {
      if map.is_inner(cell.edge(side)) and rng.below(100) < clutter {
        map.place(
          cell.edge(side),
          [Barrier.wall, Barrier.closed_door, Barrier.open_door][rng.below(3)],
        )
      }
    }
  }

  map
}

pub fn Plan.build(self) -> Board { scatter(@columns, @rows, @clutter, @seed) }
