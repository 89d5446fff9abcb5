// Why a ray crosses only edges in the rectangle that its two cells span, or within a cell of it.
part of open_ground

// A line straight up or down a column runs along its edges. This lean keeps it in that column.
spec fn inward(from: Cell, to: Cell) -> Lean {
  if (from.row.floor_mod(2) == 0) == (to.row > from.row) { :left } else { :right }
}

// The center line keeps to the rectangle if it leans inward, and any lane keeps within one cell of
// it.
spec fn keeps_within(ray: Ray, margin: Int) -> Bool {
  margin == 1 or (margin == 0 and ray.lane == 0 and ray.lean == inward(ray.from, ray.to))
}

proof fn meets_only_cells_between(ray: Ray, cell: Cell, margin: Int) {
  require keeps_within(ray, margin) and meets(ray, way(ray.from, cell))

  claim is_between(ray.from, ray.to, cell, margin)

  center = way(ray.from, cell)
  stays_in_bounds(course(ray), center.x, center.y)
}

proof fn crosses_open_ground(map: Board, ray: Ray, margin: Int) {
  require keeps_within(ray, margin) and is_open_ground(map, ray.from, ray.to, margin)

  claim crosses_nothing(map, ray)

  prove every edge: Edge {
    if map.has(edge.cell) and crosses(ray, edge) { not is_shut(map, edge) }
  } by {
    meets_both_cells(ray, edge, edge.cell.neighbor(edge.side))
    meets_only_cells_between(ray, edge.cell, margin)
    meets_only_cells_between(ray, edge.cell.neighbor(edge.side), margin)
  }
}

// An outermost lane touches the end of the edge between two neighbors, so it has to lean inward.
proof fn one_step(map: Board, ray: Ray, side: Side) {
  require map.has(ray.from) and ray.to == ray.from.neighbor(side)
  require ray.lane != (if ray.lean is :left { -3 } else { 3 })

  claim crosses_nothing(map, ray) == not is_shut(map, Edge { cell: ray.from, side })

  prove course(ray).x == step(side).x and course(ray).y == step(side).y
  prove crosses(ray, Edge { cell: ray.from, side })
  prove every edge: Edge {
    if map.has(edge.cell) and crosses(ray, edge) {
      edge == Edge { cell: ray.from, side }
        or edge == Edge { cell: ray.to, side: hex.opposite(side) }
    }
  } by {
    cases side
  }
}
