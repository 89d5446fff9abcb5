// What it means for a ray to cross an edge. The claims are stated in these terms, which say nothing
// of walking from cell to cell. None of this runs, and its arithmetic is exact.
import ../board { Board }
import ../hex { Cell, Edge, Point, Side, clockwise, corner, counterclockwise, opposite, step }
import ./ray { Ray, Scope }

// A `Point` whose numbers have no limit.
pub spec data Vector { x: Int, y: Int }

// The way from one cell's center to another's.
pub spec fn way(from: Cell, to: Cell) -> Vector {
  Vector {
    x: 2 * (to.column - from.column) + to.row.floor_mod(2) - from.row.floor_mod(2),
    y: 3 * (to.row - from.row),
  }
}

// The distance between two centers that are x, y apart: the most lines of cells that lie between
// them, in any of the three directions in which such lines run.
pub spec fn steps_over(x: Int, y: Int) -> Int {
  max(2 * y.abs(), max((3 * x + y).abs(), (3 * x - y).abs())) / 6
}

pub spec fn steps_between(from: Cell, to: Cell) -> Int {
  steps_over(way(from, to).x, way(from, to).y)
}

// How far x, y lies to the right of a direction, and how far along it. A unit of x is as long as √3
// units of y, hence the 3.
pub spec fn across(direction: Vector, x: Int, y: Int) -> Int { direction.x * y - direction.y * x }

pub spec fn along(direction: Vector, x: Int, y: Int) -> Int {
  3 * direction.x * x + direction.y * y
}

// How far a cell's outermost corner lies across from its center.
pub spec fn reach(direction: Vector) -> Int {
  max(
    across(direction, 0, 2).abs(),
    max(across(direction, 1, 1).abs(), across(direction, 1, -1).abs()),
  )
}

// The square of a distance, in units of y.
pub spec fn squared_length(x: Int, y: Int) -> Int { along(Vector { x, y }, x, y) }

// The code and the claims share hex.stet's tables, so a slip there would change both. This holds
// the tables to what they stand for.
pub proof fn cells_are_regular_hexagons(side: Side) {
  spec start = corner(counterclockwise(side))
  spec end = corner(side)

  // Each side makes an equilateral triangle with the center, and they run clockwise from the east.
  claim squared_length(start.x, start.y) == 4 and squared_length(end.x, end.y) == 4
  claim squared_length(end.x - start.x, end.y - start.y) == 4
  claim across(Vector { x: start.x, y: start.y }, end.x, end.y) > 0
  claim clockwise(counterclockwise(side)) == side and step(:e).x > 0 and step(:e).y == 0

  // The neighbor is the cell's mirror image in that side, which is its own opposite side.
  claim step(side).x == start.x + end.x and step(side).y == start.y + end.y
  claim step(opposite(side)).x == -step(side).x and step(opposite(side)).y == -step(side).y
}

// `reach` names only three corners, but it speaks for all six.
pub proof fn reach_is_the_outermost_corner(direction: Vector) {
  claim every side: Side {
    across(direction, corner(side).x, corner(side).y) <= reach(direction)
  }

  claim any side: Side {
    across(direction, corner(side).x, corner(side).y) == reach(direction)
  }
}

pub spec fn course(ray: Ray) -> Vector { way(ray.from, ray.to) }

// How far a cell's center lies along the ray.
pub spec fn progress(ray: Ray, cell: Cell) -> Int {
  along(course(ray), way(ray.from, cell).x, way(ray.from, cell).y)
}

// Is this corner of the cell to the right of the ray? One that's exactly on the ray's lane is to
// the right of a ray that leans left.
pub spec fn is_right_of(ray: Ray, cell: Cell, point: Point) -> Bool {
  center = way(ray.from, cell)
  gap = 6 * across(course(ray), center.x + point.x, center.y + point.y)
    - ray.lane * reach(course(ray))
  gap > 0 or (gap == 0 and ray.lean is :left)
}

// The edge's ends are on opposite sides of the ray, and neither of its cells is behind the ray's
// first cell or beyond its last.
pub spec fn crosses(ray: Ray, edge: Edge) -> Bool {
  here = progress(ray, edge.cell)
  there = here + along(course(ray), step(edge.side).x, step(edge.side).y)
  is_right_of(ray, edge.cell, corner(edge.side))
      != is_right_of(ray, edge.cell, corner(counterclockwise(edge.side)))
    and 0 <= here <= progress(ray, ray.to)
    and 0 <= there <= progress(ray, ray.to)
}

pub spec fn is_shut(map: Board, edge: Edge) -> Bool { map.barrier(edge) is :wall | :closed_door }

pub spec fn crosses_nothing(map: Board, ray: Ray) -> Bool {
  every edge: Edge {
    if map.has(edge.cell) and crosses(ray, edge) { not is_shut(map, edge) }
  }
}

// It's an edge of this cell or of one of the six around it, whether or not those are on a map.
pub spec fn is_nearby(cell: Cell, edge: Edge) -> Bool {
  here = way(cell, edge.cell)
  steps_over(here.x, here.y) <= 1
    or steps_over(here.x + step(edge.side).x, here.y + step(edge.side).y) <= 1
}

// As `crosses_nothing`, if only the edges that are near the ray's first cell counted.
pub spec fn crosses_nothing_nearby(map: Board, ray: Ray) -> Bool {
  every edge: Edge {
    if map.has(edge.cell) and is_nearby(ray.from, edge) and crosses(ray, edge) {
      not is_shut(map, edge)
    }
  }
}

// Cover counts every wall, and shelter only nearby ones.
pub spec fn gets_through(map: Board, ray: Ray, scope: Scope) -> Bool {
  match scope {
    :anywhere => crosses_nothing(map, ray)
    :nearby => crosses_nothing_nearby(map, ray)
  }
}

// Every edge between a cell of the room and any other cell has a wall or a closed door.
pub spec fn is_sealed(map: Board, room: Set<Cell>) -> Bool {
  every cell: Cell {
    every side: Side {
      if map.has(cell) and room.has(cell) and not room.has(cell.neighbor(side)) {
        is_shut(map, cell.edge(side))
      }
    }
  }
}

// Neither cell is sealed off from the other.
pub spec fn share_every_room(map: Board, a: Cell, b: Cell) -> Bool {
  every room: Set<Cell> {
    if is_sealed(map, room) { room.has(a) == room.has(b) }
  }
}

pub proof fn open_edges_join(map: Board, cell: Cell, side: Side) {
  require map.has(cell) and not is_shut(map, Edge { cell, side })

  claim share_every_room(map, cell, cell.neighbor(side))
}
