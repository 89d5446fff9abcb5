// Why a ray crosses only edges that are near the line between its cells.
part of open_ground

// A line straight up or down a column runs along its edges. This lean keeps it in that column.
spec fn inward(from: Cell, to: Cell) -> Lean {
  if (from.row.floor_mod(2) == 0) == (to.row > from.row) { :left } else { :right }
}

// The ray passes through the cell whose center is this way from its start, and that cell is neither
// behind its first cell nor beyond its last.
spec fn meets(ray: Ray, center: Vector) -> Bool {
  d = course(ray)
  gap = 6 * across(d, center.x, center.y) - ray.lane * reach(d)
  (if ray.lean is :left {
    -6 * reach(d) <= gap < 6 * reach(d)
  } else {
    -6 * reach(d) < gap <= 6 * reach(d)
  }) and 0 <= along(d, center.x, center.y) <= along(d, d.x, d.y)
}

proof fn meets_both_cells(ray: Ray, edge: Edge, beyond: Cell) {
  require crosses(ray, edge)
  require way(edge.cell, beyond).x == step(edge.side).x
    and way(edge.cell, beyond).y == step(edge.side).y

  claim meets(ray, way(ray.from, edge.cell)) and meets(ray, way(ray.from, beyond))

  prove way(ray.from, beyond).x == way(ray.from, edge.cell).x + step(edge.side).x
  prove way(ray.from, beyond).y == way(ray.from, edge.cell).y + step(edge.side).y
}

// For a line that runs south-east: a center that isn't behind its start, and is well to the north
// or west of that, is far from the line.
proof fn starts_nearby(d: Vector, x: Int, y: Int) {
  require d.x >= 0 and d.y >= 0 and reach(d) > 0
  require (y == 0 or y.abs() >= 3) and along(d, x, y) >= 0

  claim if across(d, x, y).abs() <= reach(d) { y >= 0 and (x >= 0 or (d.x == 0 and x == -1)) }
  claim if 2 * across(d, x, y).abs() <= 3 * reach(d) { y > -6 and x > -3 }
}

// Mirrors bring any line to run south-east, from either end.
proof fn stays_nearby(d: Vector, x: Int, y: Int) {
  require reach(d) > 0 and 0 <= along(d, x, y) <= along(d, d.x, d.y)
  require (y == 0 or y.abs() >= 3) and (y == d.y or (y - d.y).abs() >= 3)

  claim if across(d, x, y).abs() <= reach(d) {
    min(0, d.y) <= y <= max(0, d.y)
      and (min(0, d.x) <= x <= max(0, d.x) or (d.x == 0 and x.abs() == 1))
  }

  claim if 2 * across(d, x, y).abs() <= 3 * reach(d) {
    min(0, d.y) - 6 < y < max(0, d.y) + 6 and min(0, d.x) - 3 < x < max(0, d.x) + 3
  }

  mirrored = Vector { x: d.x.abs(), y: d.y.abs() }
  east = if d.x < 0 { -x } else { x }
  south = if d.y < 0 { -y } else { y }

  // A mirror changes no distance along the line or across it.
  prove along(mirrored, east, south) == along(d, x, y)
  prove across(mirrored, east, south).abs() == across(d, x, y).abs()

  starts_nearby(mirrored, east, south)
  starts_nearby(mirrored, mirrored.x - east, mirrored.y - south)
}

// The center line keeps to the rectangle if it leans inward, and any lane keeps within one cell of
// it.
spec fn keeps_within(ray: Ray, margin: Int) -> Bool {
  margin == 1 or (margin == 0 and ray.lane == 0 and ray.lean == inward(ray.from, ray.to))
}

proof fn meets_only_nearby_cells(ray: Ray, cell: Cell, margin: Int) {
  require keeps_within(ray, margin) and meets(ray, way(ray.from, cell))

  claim is_between(ray.from, ray.to, cell, margin)

  center = way(ray.from, cell)
  stays_nearby(course(ray), center.x, center.y)
}

proof fn crosses_open_ground(map: Board, ray: Ray, margin: Int) {
  require keeps_within(ray, margin) and is_open_ground(map, ray.from, ray.to, margin)

  claim crosses_nothing(map, ray)

  prove every edge: Edge {
    if map.has(edge.cell) and crosses(ray, edge) { not is_shut(map, edge) }
  } by {
    meets_both_cells(ray, edge, edge.cell.neighbor(edge.side))
    meets_only_nearby_cells(ray, edge.cell, margin)
    meets_only_nearby_cells(ray, edge.cell.neighbor(edge.side), margin)
  }
}

// An outermost lane touches the end of the edge between two neighbors, so it has to lean inward.
proof fn one_step(map: Board, ray: Ray, side: Side) {
  require map.has(ray.from) and ray.to == ray.from.neighbor(side)
  require ray.lane != (if ray.lean is :left { -3 } else { 3 })

  claim crosses_nothing(map, ray) == not is_shut(map, Edge { cell: ray.from, side })

  prove course(ray).x == step(side).x and course(ray).y == step(side).y
  prove crosses(ray, Edge { cell: ray.from, side })
  prove every edge: Edge {
    if map.has(edge.cell) and crosses(ray, edge) {
      edge == Edge { cell: ray.from, side }
        or edge == Edge { cell: ray.to, side: hex.opposite(side) }
    }
  } by {
    cases side
  }
}

// The center line never gets more rows or columns from its first cell than its last is steps away.
pub proof fn strays_no_farther(ray: Ray, edge: Edge, beyond: Cell) {
  require ray.lane == 0 and crosses(ray, edge)
  require way(edge.cell, beyond).x == step(edge.side).x
    and way(edge.cell, beyond).y == step(edge.side).y

  claim (beyond.row - ray.from.row).abs() <= steps_between(ray.from, ray.to)
  claim (beyond.column - ray.from.column).abs() <= steps_between(ray.from, ray.to)

  center = way(ray.from, beyond)
  meets_both_cells(ray, edge, beyond)
  stays_nearby(course(ray), center.x, center.y)
}
