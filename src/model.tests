// A slow model of the rules in README.md. It treats lines and walls as segments and intersects each
// line with every wall, and shares no geometry with the library.
import ../board { Board }
import ./boards { cells_of }
import ../hex { Cell, Side }
import ../hexsight { Cover, Range, Sight }
import ../skirmish { Nearest, Occupant, Threat, Unit }

// Everything is drawn so large that a line can really be moved by a hair.
const scale = 600_000

data Spot { x: Int, y: Int }
pub data Segment { start: Spot, end: Spot }

fn center(cell: Cell) -> Spot {
  Spot { x: (2 * cell.column + cell.row.abs() % 2) * scale, y: 3 * cell.row * scale }
}

fn corners(cell: Cell) -> List<Spot> {
  [(0, 2), (0, -2), (1, 1), (1, -1), (-1, 1), (-1, -1)].map(((x, y)) => {
    Spot { x: center(cell).x + x * scale, y: center(cell).y + y * scale }
  })
}

// Every wall and closed door, as the segment between the two corners that its cells share.
pub fn walls_of(map: Board) -> List<Segment> {
  var walls = List<Segment>()
  for cell in cells_of(map) {
    for side in Side.all {
      if map.barrier(cell.edge(side)) is not :wall | :closed_door { continue }
      ends = corners(cell).filter(spot => corners(cell.neighbor(side)).has(spot))
      walls.push(Segment { start: ends[0], end: ends[1] })
    }
  }

  walls
}

fn Segment.turn_to(self, spot: Spot) -> Int {
  (@end.x - @start.x) * (spot.y - @start.y) - (@end.y - @start.y) * (spot.x - @start.x)
}

fn Segment.separates(self, other: Segment) -> Bool {
  @turn_to(other.start).sign() != @turn_to(other.end).sign()
}

fn Segment.moved(self, x: Int, y: Int) -> Segment {
  Segment {
    start: Spot { x: @start.x + x, y: @start.y + y },
    end: Spot { x: @end.x + x, y: @end.y + y },
  }
}

fn is_clear(walls: [Segment], line: Segment) -> Bool {
  x = (line.end.x - line.start.x) / scale
  y = (line.end.y - line.start.y) / scale
  [line.moved(-y, x), line.moved(y, -x)].any(moved => {
    not walls.any(wall => moved.separates(wall) and wall.separates(moved))
  })
}

pub fn look(walls: [Segment], viewer: Cell, target: Cell) -> Sight {
  line = Segment { start: center(viewer), end: center(target) }
  if not is_clear(walls, line) { return :hidden }

  outermost = corners(viewer).max_by(spot => line.turn_to(spot)) else panic("a cell has corners")
  x = (outermost.x - line.start.x) / 6
  y = (outermost.y - line.start.y) / 6
  blocked = [-3, -2, -1, 1, 2, 3].count(n => not is_clear(walls, line.moved(n * x, n * y)))
  :visible(Cover.all[(blocked + 1) / 2])
}

// The target's cover, with every wall taken away but those on its own cell and the six around it.
pub fn shelter(walls: [Segment], viewer: Cell, target: Cell) -> Cover? {
  if look(walls, viewer, target) is :hidden { return none }
  around = (Side.all.map(side => target.neighbor(side)) + [target]).map(cell => corners(cell))
  nearby = walls.filter(wall => around.any(ends => ends.has(wall.start) and ends.has(wall.end)))
  :visible(cover) = look(nearby, viewer, target) else panic("taking walls away hides nothing")
  cover
}

// The distance to each cell of the map, found by spreading out one step at a time.
pub fn distances(map: Board, start: Cell) -> Map<Cell, Int> {
  var found = Map.of_pairs([(start, 0)]), ring: List<Cell> = [start], steps = 0
  while not ring.is_empty() {
    steps += 1
    around = ring.flat_map(cell => Side.all.map(side => cell.neighbor(side)))
    ring = Set.of(around.filter(cell => map.has(cell) and not found.has(cell))).keys()
    for cell in ring { found[cell] = steps }
  }

  found
}

// The cells that a team sees, and who stands in each.
pub fn seen_by(map: Board, units: [Unit], team: Str, range: Range?) -> Map<Cell, Occupant> {
  walls = walls_of(map)
  var seen = Map<Cell, Occupant>()
  for viewer in units.filter(unit => unit.team == team) {
    for cell, distance in distances(map, viewer.cell) {
      if range is some(limit) and distance > limit { continue }
      if look(walls, viewer.cell, cell) is :hidden { continue }
      here = units.filter(unit => unit.cell == cell)
      seen[cell] = if here.any(unit => unit.team != team) {
        :enemy
      } else if here.is_empty() {
        :nobody
      } else {
        :friend
      }
    }
  }

  seen
}

// Each unit of a team, with the first enemy in the team's sight that it meets as it looks one step
// farther at a time.
pub fn nearest_enemies(map: Board, units: [Unit], team: Str, range: Range?) -> List<Nearest> {
  seen = seen_by(map, units, team, range)
  var found = List<Nearest>()
  for unit in units {
    if unit.team != team { continue }
    steps = distances(map, unit.cell)
    var met = List<Threat>()
    for distance in 0..steps.size {
      for enemy in units {
        if enemy.team == team or seen.get(enemy.cell) != :enemy { continue }
        if steps.get(enemy.cell) == distance { met.push(Threat { enemy, distance }) }
      }
    }

    found.push(Nearest { unit, threat: met.first() })
  }

  found
}
