// Follows a straight line across the map, one cell at a time, in whole numbers.
//
// A ray never touches a corner, because it runs a hair to one side of the line that it stands for.
// So it always leaves a cell across exactly one edge, and there are no ties to break.
part proofs/walk

import ../board { Board }
import ./geometry {
  Vector, across, along, course, crosses, crosses_nothing, crosses_nothing_nearby, gets_through,
  is_nearby, is_right_of, open_edges_join, progress, reach, share_every_room, steps_between, way,
}
import ../hex { Cell, Edge, Point, Side, clockwise, corner, counterclockwise, opposite, step }

// Which of seven parallel lines to follow. 0 joins the cells' centers, and 1, 2 and 3 lie to its
// right by that many sixths of the way to a cell's outermost corner. The others lie to its left.
pub type Lane = Int where -3 <= it <= 3

pub type Lean = left | right

pub data Ray { from: Cell, to: Cell, lane: Lane, lean: Lean }

// Which walls and closed doors count: all of them, or only those on the ray's first cell and the
// six around it.
pub type Scope = anywhere | nearby

// Does the ray get from its first cell to its last without crossing a wall or a closed door that
// counts? This and its callers are inlined, so that the walk doesn't test the scope at each step.
pub inline fn Ray.is_clear(self, map: Board, scope: Scope) -> Bool {
  require map.has(@from) and map.has(@to)

  claim result == gets_through(map, self, scope)
  claim if result and scope is :anywhere { share_every_room(map, @from, @to) }
  claim never panics
  claim terminates

  ahead = heading(@direction())
  var cell = @from
  proof sets_out(map, self)
  while cell != @to {
    invariant reaches(map, self, cell)

    // The walk only crosses open edges, so it never enters or leaves a sealed room.
    invariant share_every_room(map, @from, cell)
    decreases progress(self, @to) - progress(self, cell)

    // A ray that has left the nearby cells never comes back to them.
    if scope is :nearby and @from.distance(cell) > 1 {
      proof gets_away(map, self, cell)
      return true
    }

    side = @exit(cell, ahead)
    spec next = cell.neighbor(side)
    proof steps_on(self, cell, side, next)
    if map.barrier(cell.edge(side)).blocks_sight { return false }
    proof stays_clear(map, self, cell, side, next)
    proof open_edges_join(map, cell, side)
    cell = cell.neighbor(side)
  }

  true
}

// The side by which the ray leaves a cell. It's the one ahead, unless the ray misses that. A view
// takes half as long again if this isn't inlined.
inline fn Ray.exit(self, cell: Cell, ahead: Side) -> Side {
  proved require fits(@from) and fits(@to) and fits(cell)

  claim if faces(course(self), ahead) and passes_through(self, cell) {
    is_exit(course(self), drift(self, cell), result)
  }

  proof right_means_positive_drift(self, cell, corner(ahead))
  proof right_means_positive_drift(self, cell, corner(counterclockwise(ahead)))
  if @has_on_right(cell, corner(counterclockwise(ahead))) { return counterclockwise(ahead) }
  if @has_on_right(cell, corner(ahead)) { ahead } else { clockwise(ahead) }
}

// Is this corner of the cell on the ray's right?
fn Ray.has_on_right(self, cell: Cell, point: Point) -> Bool {
  proved require fits(@from) and fits(@to) and fits(cell)
  proved require -1 <= point.x <= 1 and -2 <= point.y <= 2

  claim result == is_right_of(self, cell, point)
  claim never panics

  x = cell.center().x - @from.center().x + point.x
  y = cell.center().y - @from.center().y + point.y
  prove x == way(@from, cell).x + point.x and y == way(@from, cell).y + point.y
  aside = rightward(@direction(), Point { x, y })
  width = half_width(@direction())
  prove width == reach(course(self))
  if @lean is :left { 6 * aside >= @lane * width } else { 6 * aside > @lane * width }
}

fn Ray.direction(self) -> Point {
  claim result.x == course(self).x and result.y == course(self).y

  Point { x: @to.center().x - @from.center().x, y: @to.center().y - @from.center().y }
}

// How far `point` lies to the right of `direction`. The unit depends only on `direction`.
fn rightward(direction: Point, point: Point) -> Int {
  proved require is_short(direction) and is_short(point)

  claim result.abs() <= 32 * board.max_extent * board.max_extent
  claim never panics

  direction.x * point.y - direction.y * point.x
}

// How far a cell's outermost corner is from its center, in `rightward`'s unit.
fn half_width(direction: Point) -> Int {
  direction.x.abs() + max(direction.x.abs(), direction.y.abs())
}

// The side that faces most nearly in this direction.
fn heading(direction: Point) -> Side {
  claim faces(Vector { x: direction.x, y: direction.y }, result)

  if direction.x.abs() >= direction.y.abs() {
    return if direction.x > 0 { :e } else { :w }
  }

  if direction.y > 0 {
    return if direction.x > 0 { :se } else { :sw }
  }

  if direction.x > 0 { :ne } else { :nw }
}
