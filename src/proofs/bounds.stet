// How far north, south, east or west of its two ends a ray can meet a cell. The laws of open ground
// and the proof of the fill both rest on this.
import ../geometry { Vector, across, along, course, crosses, reach, way }
import ../../hex { Cell, Edge, step }
import ../ray { Ray }

// The ray passes through the cell whose center is this way from its start, and that cell is neither
// behind its first cell nor beyond its last.
pub spec fn meets(ray: Ray, center: Vector) -> Bool {
  d = course(ray)
  gap = 6 * across(d, center.x, center.y) - ray.lane * reach(d)
  (if ray.lean is :left {
    -6 * reach(d) <= gap < 6 * reach(d)
  } else {
    -6 * reach(d) < gap <= 6 * reach(d)
  }) and 0 <= along(d, center.x, center.y) <= along(d, d.x, d.y)
}

pub proof fn meets_both_cells(ray: Ray, edge: Edge, beyond: Cell) {
  require crosses(ray, edge)
  require way(edge.cell, beyond).x == step(edge.side).x
    and way(edge.cell, beyond).y == step(edge.side).y

  claim meets(ray, way(ray.from, edge.cell)) and meets(ray, way(ray.from, beyond))

  prove way(ray.from, beyond).x == way(ray.from, edge.cell).x + step(edge.side).x
  prove way(ray.from, beyond).y == way(ray.from, edge.cell).y + step(edge.side).y
}

// For a line that runs south-east: a center that isn't behind its start, and is well to the north
// or west of that, is far from the line.
proof fn starts_in_bounds(d: Vector, x: Int, y: Int) {
  require d.x >= 0 and d.y >= 0 and reach(d) > 0
  require (y == 0 or y.abs() >= 3) and along(d, x, y) >= 0

  claim if across(d, x, y).abs() <= reach(d) { y >= 0 and (x >= 0 or (d.x == 0 and x == -1)) }
  claim if 2 * across(d, x, y).abs() <= 3 * reach(d) { y > -6 and x > -3 }
}

// Mirrors bring any line to run south-east, from either end.
pub proof fn stays_in_bounds(d: Vector, x: Int, y: Int) {
  require reach(d) > 0 and 0 <= along(d, x, y) <= along(d, d.x, d.y)
  require (y == 0 or y.abs() >= 3) and (y == d.y or (y - d.y).abs() >= 3)

  claim if across(d, x, y).abs() <= reach(d) {
    min(0, d.y) <= y <= max(0, d.y)
      and (min(0, d.x) <= x <= max(0, d.x) or (d.x == 0 and x.abs() == 1))
  }

  claim if 2 * across(d, x, y).abs() <= 3 * reach(d) {
    min(0, d.y) - 6 < y < max(0, d.y) + 6 and min(0, d.x) - 3 < x < max(0, d.x) + 3
  }

  mirrored = Vector { x: d.x.abs(), y: d.y.abs() }
  east = if d.x < 0 { -x } else { x }
  south = if d.y < 0 { -y } else { y }

  // A mirror changes no distance along the line.
  prove along(mirrored, east, south) == along(d, x, y)

  // Across the line, it can only change the side.
  prove across(mirrored, east, south).abs() == across(d, x, y).abs()

  starts_in_bounds(mirrored, east, south)
  starts_in_bounds(mirrored, mirrored.x - east, mirrored.y - south)
}
