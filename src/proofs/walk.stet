// Why a ray's walk meets exactly the edges that the ray crosses.
//
// Each step leads further along the ray, and no other cell on the ray lies between a step's two
// ends. So the walk visits every cell on the ray in order, and it enters each by the only edge
// through which the ray does.
part of ray

// The cell could be on some board, so its numbers are small enough to multiply.
spec fn fits(cell: Cell) -> Bool {
  0 <= cell.column < board.max_extent and 0 <= cell.row < board.max_extent
}

spec fn is_short(point: Point) -> Bool {
  point.x.abs() <= 4 * board.max_extent and point.y.abs() <= 4 * board.max_extent
}

// How far along a direction a step across this side leads.
spec fn advance(direction: Vector, side: Side) -> Int {
  along(direction, step(side).x, step(side).y)
}

// No step leads further in this direction than the one across this side.
spec fn faces(direction: Vector, side: Side) -> Bool {
  advance(direction, side) == 3 * reach(direction)
}

// How far a cell's center is to the right of the ray. The hair counts as 1, so this is odd.
spec fn drift(ray: Ray, cell: Cell) -> Int {
  hair = if ray.lean is :left { 1 } else { -1 }
  center = way(ray.from, cell)
  12 * across(course(ray), center.x, center.y) - 2 * ray.lane * reach(course(ray)) + hair
}

spec fn drift_at(direction: Vector, center: Int, point: Point) -> Int {
  center + 12 * across(direction, point.x, point.y)
}

// Does a ray leave by this side, from a cell whose center has this drift?
spec fn is_exit(direction: Vector, center: Int, side: Side) -> Bool {
  drift_at(direction, center, corner(counterclockwise(side)))
    < 0
    < drift_at(direction, center, corner(side))
}

spec fn passes_through(ray: Ray, cell: Cell) -> Bool {
  drift(ray, cell).abs() < 12 * reach(course(ray))
}

spec fn is_step(cell: Cell, side: Side, next: Cell) -> Bool {
  way(cell, next).x == step(side).x and way(cell, next).y == step(side).y
}

spec fn crosses_before(ray: Ray, edge: Edge, cell: Cell) -> Bool {
  crosses(ray, edge)
    and progress(ray, edge.cell) <= progress(ray, cell)
    and progress(ray, edge.cell) + advance(course(ray), edge.side) <= progress(ray, cell)
}

proof fn right_means_positive_drift(ray: Ray, cell: Cell, point: Point) {
  claim is_right_of(ray, cell, point) == (drift_at(course(ray), drift(ray, cell), point) > 0)
  claim drift_at(course(ray), drift(ray, cell), point) != 0
}

proof fn measures_add_up(ray: Ray, cell: Cell, other: Cell) {
  spec apart = way(cell, other)

  claim drift(ray, other) == drift(ray, cell) + 12 * across(course(ray), apart.x, apart.y)
  claim progress(ray, other) == progress(ray, cell) + along(course(ray), apart.x, apart.y)
}

proof fn starts_and_ends_inside(ray: Ray) {
  claim if ray.from != ray.to {
    passes_through(ray, ray.from) and passes_through(ray, ray.to)
  }

  claim progress(ray, ray.from) == 0 and progress(ray, ray.to) >= 0
  claim every edge: Edge { not crosses_before(ray, edge, ray.from) }
}

proof fn an_exit_leads_on(d: Vector, center: Int, side: Side) {
  require is_exit(d, center, side)

  claim 0 < advance(d, side) <= 3 * reach(d)
  claim center.abs() < 12 * reach(d)
  claim drift_at(d, center, step(side)).abs() < 12 * reach(d)
}

proof fn reach_is_short(d: Vector) {
  claim 3 * reach(d) * reach(d) <= 4 * (3 * d.x * d.x + d.y * d.y)

  prove (3 * d.x - d.y) * (3 * d.x - d.y) >= 0
  prove (3 * d.x + d.y) * (3 * d.x + d.y) >= 0
}

// Pythagoras: what's less than a cell's width across and at most a step along is nearer than any
// cell but a neighbor.
proof fn is_near(d: Vector, x: Int, y: Int) {
  require across(d, x, y).abs() < 2 * reach(d)
  require along(d, x, y).abs() <= 3 * reach(d)

  claim -3 <= x <= 3 and -6 < y < 6 and 3 * x * x + y * y < 28

  n = 3 * d.x * d.x + d.y * d.y
  h = reach(d)
  a = along(d, x, y)
  c = across(d, x, y)
  prove a * a + 3 * c * c == n * (3 * x * x + y * y)
  reach_is_short(d)
  prove a * a <= 9 * h * h

  // The left side is below 9h² + 3 · 4h², and 21h² is at most 28n.
  prove 3 * x * x + y * y < 28
}

proof fn only_the_exit_is_next(d: Vector, center: Int, side: Side, other: Side) {
  require is_exit(d, center, side)
  require drift_at(d, center, step(other)).abs() < 12 * reach(d)
  require 0 <= advance(d, other) <= advance(d, side)

  claim other == side
}

proof fn skips_no_cell(ray: Ray, cell: Cell, side: Side, next: Cell, other: Cell) {
  require is_exit(course(ray), drift(ray, cell), side) and is_step(cell, side, next)
  require passes_through(ray, other)
  require progress(ray, cell) <= progress(ray, other) <= progress(ray, next)

  claim other == cell or other == next

  apart = way(cell, other)
  measures_add_up(ray, cell, other)
  measures_add_up(ray, cell, next)
  an_exit_leads_on(course(ray), drift(ray, cell), side)
  is_near(course(ray), apart.x, apart.y)
  if other != cell {
    prove is_step(cell, side_toward(apart), other)
    only_the_exit_is_next(course(ray), drift(ray, cell), side, side_toward(apart))
  }
}

spec fn side_toward(apart: Vector) -> Side {
  if apart.y == 0 {
    return if apart.x > 0 { :e } else { :w }
  }

  if apart.y > 0 {
    return if apart.x > 0 { :se } else { :sw }
  }

  if apart.x > 0 { :ne } else { :nw }
}

proof fn has_one_entrance(d: Vector, a: Int, a_side: Side, b: Int, b_side: Side) {
  require is_exit(d, a, a_side) and is_exit(d, b, b_side)
  require drift_at(d, a, step(a_side)) == drift_at(d, b, step(b_side))

  claim a_side == b_side
}

proof fn steps_on(ray: Ray, cell: Cell, side: Side, next: Cell) {
  require is_exit(course(ray), drift(ray, cell), side) and is_step(cell, side, next)
  require cell != ray.to and 0 <= progress(ray, cell) <= progress(ray, ray.to)

  claim passes_through(ray, next)
  claim progress(ray, cell) < progress(ray, next) <= progress(ray, ray.to)
  claim crosses(ray, Edge { cell, side })

  starts_and_ends_inside(ray)
  measures_add_up(ray, cell, next)
  an_exit_leads_on(course(ray), drift(ray, cell), side)
  right_means_positive_drift(ray, cell, corner(side))
  right_means_positive_drift(ray, cell, corner(counterclockwise(side)))
  if progress(ray, ray.to) <= progress(ray, next) { skips_no_cell(ray, cell, side, next, ray.to) }
}

proof fn one_step_ends_here(
  ray: Ray,
  cell: Cell,
  side: Side,
  next: Cell,
  start: Cell,
  exit: Side,
  end: Cell,
) {
  require is_exit(course(ray), drift(ray, cell), side) and is_step(cell, side, next)
  require is_exit(course(ray), drift(ray, start), exit) and is_step(start, exit, end)
  require progress(ray, cell) < progress(ray, end) <= progress(ray, next)

  claim start == cell and exit == side and end == next

  measures_add_up(ray, cell, next)
  measures_add_up(ray, start, end)
  an_exit_leads_on(course(ray), drift(ray, start), exit)
  skips_no_cell(ray, cell, side, next, end)
  has_one_entrance(course(ray), drift(ray, cell), side, drift(ray, start), exit)
}

proof fn crossed_one_way(ray: Ray, edge: Edge, beyond: Cell) {
  require crosses(ray, edge) and is_step(edge.cell, edge.side, beyond)

  claim is_exit(course(ray), drift(ray, edge.cell), edge.side)
    or is_exit(course(ray), drift(ray, beyond), opposite(edge.side))

  right_means_positive_drift(ray, edge.cell, corner(edge.side))
  right_means_positive_drift(ray, edge.cell, corner(counterclockwise(edge.side)))
}

proof fn skips_no_edge(ray: Ray, cell: Cell, side: Side, next: Cell, edge: Edge, beyond: Cell) {
  require is_exit(course(ray), drift(ray, cell), side) and is_step(cell, side, next)
  require is_step(edge.cell, edge.side, beyond)
  require crosses_before(ray, edge, next) and not crosses_before(ray, edge, cell)

  claim edge == Edge { cell, side } or edge == Edge { cell: next, side: opposite(side) }

  measures_add_up(ray, edge.cell, beyond)
  crossed_one_way(ray, edge, beyond)
  if is_exit(course(ray), drift(ray, edge.cell), edge.side) {
    an_exit_leads_on(course(ray), drift(ray, edge.cell), edge.side)
    one_step_ends_here(ray, cell, side, next, edge.cell, edge.side, beyond)
  } else {
    measures_add_up(ray, beyond, edge.cell)
    an_exit_leads_on(course(ray), drift(ray, beyond), opposite(edge.side))
    one_step_ends_here(ray, cell, side, next, beyond, opposite(edge.side), edge.cell)
  }
}

spec fn is_clear_up_to(map: Board, ray: Ray, cell: Cell) -> Bool {
  every edge: Edge {
    if map.has(edge.cell) and crosses_before(ray, edge, cell) { not map.barrier(edge).blocks_sight }
  }
}

proof fn stays_clear(map: Board, ray: Ray, cell: Cell, side: Side, next: Cell) {
  require is_exit(course(ray), drift(ray, cell), side) and is_step(cell, side, next)
  require is_clear_up_to(map, ray, cell)
  require map.has(cell) and not map.barrier(Edge { cell, side }).blocks_sight

  claim is_clear_up_to(map, ray, next)

  prove every edge: Edge {
    if map.has(edge.cell)
        and crosses_before(ray, edge, next)
        and not crosses_before(ray, edge, cell) {
      edge == Edge { cell, side } or edge == Edge { cell: next, side: opposite(side) }
    }
  } by {
    skips_no_edge(ray, cell, side, next, edge, edge.cell.neighbor(edge.side))
  }
}

// The rest lets a loop, or a proof in another module, follow a ray one cell at a time.

// The ray gets as far as this cell of the map without crossing anything that's shut.
pub spec fn reaches(map: Board, ray: Ray, cell: Cell) -> Bool {
  map.has(cell)
    and (cell == ray.to or passes_through(ray, cell))
    and 0 <= progress(ray, cell) <= progress(ray, ray.to)
    and is_clear_up_to(map, ray, cell)
}

// The side by which the ray leaves a cell that it passes through.
pub spec fn way_out(ray: Ray, cell: Cell) -> Side {
  opaque

  claim if passes_through(ray, cell) { is_exit(course(ray), drift(ray, cell), result) }

  d = course(ray)
  center = drift(ray, cell)
  if is_exit(d, center, :e) { return :e }
  if is_exit(d, center, :se) { return :se }
  if is_exit(d, center, :sw) { return :sw }
  if is_exit(d, center, :w) { return :w }
  if is_exit(d, center, :nw) { :nw } else { :ne }
}

pub proof fn sets_out(map: Board, ray: Ray) {
  require map.has(ray.from)

  claim reaches(map, ray, ray.from)

  starts_and_ends_inside(ray)
}

pub proof fn goes_on(map: Board, ray: Ray, cell: Cell, side: Side, next: Cell) {
  require reaches(map, ray, cell) and cell != ray.to
  require side == way_out(ray, cell) and next == cell.neighbor(side)

  claim crosses(ray, Edge { cell, side })
  claim progress(ray, cell) < progress(ray, next) <= progress(ray, ray.to)
  claim if not map.barrier(Edge { cell, side }).blocks_sight { reaches(map, ray, next) }

  steps_on(ray, cell, side, next)
  if not map.barrier(Edge { cell, side }).blocks_sight { stays_clear(map, ray, cell, side, next) }
}

pub proof fn arrives(map: Board, ray: Ray) {
  require reaches(map, ray, ray.to)

  claim crosses_nothing(map, ray)
}

// The first cell and the six around it are the only ones on a ray that are at most a step along it.
proof fn near_means_early(ray: Ray, cell: Cell) {
  require passes_through(ray, cell) and 0 <= progress(ray, cell)

  claim (steps_between(ray.from, cell) <= 1) == (progress(ray, cell) <= 3 * reach(course(ray)))

  apart = way(ray.from, cell)
  if progress(ray, cell) <= 3 * reach(course(ray)) {
    is_near(course(ray), apart.x, apart.y)
  } else if steps_between(ray.from, cell) <= 1 {
    prove cell == ray.from or is_step(ray.from, side_toward(apart), cell)
  }
}

proof fn nearby_steps_come_first(ray: Ray, cell: Cell, start: Cell, side: Side, end: Cell) {
  require passes_through(ray, cell) and 0 <= progress(ray, cell)
  require steps_between(ray.from, cell) > 1
  require is_exit(course(ray), drift(ray, start), side) and is_step(start, side, end)
  require 0 <= progress(ray, start)
  require steps_between(ray.from, start) <= 1 or steps_between(ray.from, end) <= 1

  claim progress(ray, start) < progress(ray, end) <= progress(ray, cell)

  measures_add_up(ray, start, end)
  an_exit_leads_on(course(ray), drift(ray, start), side)
  near_means_early(ray, start)
  near_means_early(ray, end)
  if progress(ray, cell) <= progress(ray, end) { skips_no_cell(ray, start, side, end, cell) }
}

proof fn nearby_edges_come_first(ray: Ray, cell: Cell, edge: Edge, beyond: Cell) {
  require passes_through(ray, cell) and 0 <= progress(ray, cell)
  require steps_between(ray.from, cell) > 1
  require is_step(edge.cell, edge.side, beyond) and crosses(ray, edge) and is_nearby(ray.from, edge)

  claim crosses_before(ray, edge, cell)

  measures_add_up(ray, edge.cell, beyond)
  crossed_one_way(ray, edge, beyond)
  if is_exit(course(ray), drift(ray, edge.cell), edge.side) {
    nearby_steps_come_first(ray, cell, edge.cell, edge.side, beyond)
  } else {
    nearby_steps_come_first(ray, cell, beyond, opposite(edge.side), edge.cell)
  }
}

// A ray that has arrived, or is two steps from its first cell, has no nearby edge left to cross.
pub proof fn gets_away(map: Board, ray: Ray, cell: Cell) {
  require reaches(map, ray, cell) and (cell == ray.to or steps_between(ray.from, cell) > 1)

  claim crosses_nothing_nearby(map, ray)

  if cell != ray.to {
    prove every edge: Edge {
      if map.has(edge.cell) and is_nearby(ray.from, edge) and crosses(ray, edge) {
        crosses_before(ray, edge, cell)
      }
    } by {
      nearby_edges_come_first(ray, cell, edge, edge.cell.neighbor(edge.side))
    }
  }
}
