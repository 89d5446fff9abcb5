// Generated boards for the other tests.
import random
import ../board { Barrier, Board }
import ../hex { Cell, Side }
import ../hexsight { Range }
import ../skirmish { Unit }

type Length = Int where 1 <= it <= 7
type Percent = Int where 0 <= it <= 50

// `clutter` is the chance that an edge gets a barrier.
pub data Plan { columns: Length, rows: Length, clutter: Percent, seed: u32 }

pub fn cells_of(map: Board) -> List<Cell> {
  var cells = List<Cell>()
  for row in 0..map.rows {
    for column in 0..map.columns { cells.push(Cell(column, row)) }
  }

  cells
}

pub fn scatter(columns: Int, rows: Int, clutter: Int, seed: u32) -> Board {
  var map = Board(columns, rows), rng = random.new(seed)
  for cell in cells_of(map) {
    for side in [Side.e, Side.se, Side.sw] {
      if map.is_inner(cell.edge(side)) and rng.below(100) < clutter {
        map.place(
          cell.edge(side),
          [Barrier.wall, Barrier.closed_door, Barrier.open_door][rng.below(3)],
        )
      }
    }
  }

  map
}

// Walls these cells off from the rest of the map.
pub fn seal(edit map: Board, cells: [Cell], barrier: Barrier = :wall) {
  room = Set.of(cells)
  for cell in room {
    for side in Side.all {
      if map.is_inner(cell.edge(side)) and not room.has(cell.neighbor(side)) {
        map.place(cell.edge(side), barrier)
      }
    }
  }
}

pub fn Plan.build(self) -> Board { scatter(@columns, @rows, @clutter, @seed) }

// Any two numbers pick a cell of the map.
fn cell_on(map: Board, column: u8, row: u8) -> Cell { Cell(column % map.columns, row % map.rows) }

// A board, and a cell to look from.
pub data Lookout { plan: Plan, column: u8, row: u8 }

pub fn Lookout.build(self) -> (Board, Cell) {
  map = @plan.build()
  viewer = cell_on(map, @column, @row)
  (map, viewer)
}

pub type Team = blue | red | wild
pub data Post { team: Team, column: u8, row: u8 }
type Posts = List<Post> where it.size <= 12
type Steps = Int where 0 <= it <= 9

// A board with units on it, and perhaps a range.
pub data Battle { plan: Plan, posts: Posts, range: Steps? }

pub fn Post.unit_on(self, map: Board) -> Unit {
  cell = cell_on(map, @column, @row)
  Unit { name: "{@team.name}-{@column}-{@row}", team: @team.name, cell }
}

pub fn Battle.build(self) -> (Board, List<Unit>, Range?) {
  map = @plan.build()
  units = @posts.map(post => post.unit_on(map))
  (map, units, @range)
}

// The board, its units less any whose name is taken, and the lines of a units file that has those.
pub fn Battle.write_out(self) -> (Board, List<Unit>, List<Text>) {
  (map, posted, _) = @build()
  units = Map.of(posted, unit => (unit.name, unit)).values()
  lines = units.map(unit => "{unit.name} {unit.team} {unit.cell}")
  (map, units, lines)
}
