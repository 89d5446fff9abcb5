// Why a fill finds every cell that can be seen, and none that's sealed off.
//
// A clear ray crosses only open edges, and never leaves the window. No such edge leads out of what
// the fill has found, so neither does the ray.
part of region

pub spec fn holds(runs: [Run], cell: Cell) -> Bool {
  any run in runs { run.has(cell) }
}

// The runs are on the map, and hold all that the viewer sees.
pub spec fn covers(runs: [Run], map: Board, viewer: Cell, range: Range?) -> Bool {
  every cell: Cell {
    if holds(runs, cell) {
      map.has(cell)
    } else {
      not (map.has(cell) and sees(map, viewer, cell, range))
    }
  }
}

// With no range, the runs hold all that's seen from any of their cells.
pub spec fn can_be_shared(runs: [Run], map: Board, range: Range?) -> Bool {
  every cell: Cell {
    if range is none and holds(runs, cell) { covers(runs, map, cell, range) }
  }
}

spec fn lies_in(run: Run, window: Window) -> Bool {
  window.top <= run.row < window.bottom and window.left <= run.left < run.right <= window.right
}

spec fn is_reached(run: Run, map: Board, window: Window, start: Cell) -> Bool {
  lies_in(run, window) and every cell: Cell {
    if run.has(cell) { share_every_room(map, start, cell) }
  }
}

spec fn follows(run: Run, map: Board, window: Window, earlier: Run) -> Bool {
  any cell: Cell { earlier.has(cell) and is_reached(run, map, window, cell) }
}

// Runs have only been added, at the end.
spec fn extends(found: Set<Run>, before: Set<Run>) -> Bool {
  before.size <= found.size and every at in 0..before.size { found.keys()[at] == before.keys()[at] }
}

// The edge is shut, or leads out of the window, or leads into one of the runs.
spec fn is_settled(runs: [Run], map: Board, window: Window, edge: Edge) -> Bool {
  is_shut(map, edge)
    or not window.has(edge.cell.neighbor(edge.side))
    or holds(runs, edge.cell.neighbor(edge.side))
}

spec fn leads_only_into(runs: [Run], map: Board, window: Window, run: Run, side: Side) -> Bool {
  every cell: Cell {
    if run.has(cell) { is_settled(runs, map, window, Edge { cell, side }) }
  }
}

// No open edge leads from the first `count` runs to a cell of the window that's yet to be found.
spec fn are_settled(found: Set<Run>, map: Board, window: Window, count: Int) -> Bool {
  count <= found.size and every at in 0..count {
    every side: Side {
      leads_only_into(found.keys(), map, window, found.keys()[at], side)
    }
  }
}

spec fn is_closed(runs: [Run], map: Board, window: Window) -> Bool {
  every run in runs {
    lies_in(run, window) and every side: Side { leads_only_into(runs, map, window, run, side) }
  }
}

proof fn settles_one_more(
  found: Set<Run>,
  before: Set<Run>,
  map: Board,
  window: Window,
  done: Int,
) {
  require 0 <= done < before.size
    and are_settled(before, map, window, done)
    and extends(found, before)
  require every at in 0..6 {
    leads_only_into(found.keys(), map, window, before.keys()[done], sides[at])
  }

  claim are_settled(found, map, window, done + 1)

  prove every cell: Cell {
    if holds(before.keys(), cell) { holds(found.keys(), cell) }
  }
}

// The center line never gets more rows or columns from its first cell than its last is steps away.
proof fn strays_no_farther(ray: Ray, edge: Edge, beyond: Cell) {
  require ray.lane == 0 and crosses(ray, edge)
  require way(edge.cell, beyond).x == step(edge.side).x
    and way(edge.cell, beyond).y == step(edge.side).y

  claim (beyond.row - ray.from.row).abs() <= steps_between(ray.from, ray.to)
  claim (beyond.column - ray.from.column).abs() <= steps_between(ray.from, ray.to)

  center = way(ray.from, beyond)
  meets_both_cells(ray, edge, beyond)
  stays_in_bounds(course(ray), center.x, center.y)
}

proof fn steps_inside(runs: [Run], map: Board, window: Window, edge: Edge) {
  require is_closed(runs, map, window) and holds(runs, edge.cell)

  claim is_settled(runs, map, window, edge)
}

proof fn sight_stays_inside(runs: [Run], map: Board, window: Window, viewer: Cell, range: Range?) {
  require window.is_on(map) and window.surrounds(map, viewer, range)
  require is_closed(runs, map, window) and holds(runs, viewer)

  claim covers(runs, map, viewer, range)

  prove every cell: Cell {
    every lean: Lean {
      if is_in_range(viewer, cell, range)
          and crosses_nothing(map, Ray { from: viewer, to: cell, lane: 0, lean }) {
        holds(runs, cell)
      }
    }
  } by {
    ray_stays_inside(
      runs,
      map,
      window,
      range,
      Ray { from: viewer, to: cell, lane: 0, lean },
      viewer,
    )
  }
}

proof fn ray_stays_inside(
  runs: [Run],
  map: Board,
  window: Window,
  range: Range?,
  ray: Ray,
  cell: Cell,
) {
  require is_closed(runs, map, window) and window.surrounds(map, ray.from, range)
  require ray.lane == 0 and is_in_range(ray.from, ray.to, range) and crosses_nothing(map, ray)
  require map.has(ray.from) and reaches(map, ray, cell) and holds(runs, cell)

  claim holds(runs, ray.to)
  decreases progress(ray, ray.to) - progress(ray, cell)

  if cell != ray.to {
    side = way_out(ray, cell)
    next = cell.neighbor(side)
    goes_on(map, ray, cell, side, next)
    strays_no_farther(ray, Edge { cell, side }, next)
    steps_inside(runs, map, window, Edge { cell, side })
    ray_stays_inside(runs, map, window, range, ray, next)
  }
}
