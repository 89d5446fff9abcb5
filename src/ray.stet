// Follows a straight line across the map, one cell at a time, in whole numbers.
//
// A ray never touches a corner, because it runs a hair to one side of the line that it stands for.
// So it always leaves a cell across exactly one edge, and there are no ties to break.
import ./board { Board }
import ./hex { Cell, Point, Side, clockwise, corner, counterclockwise }

// Which of seven parallel lines to follow. 0 joins the cells' centers, and 1, 2 and 3 lie to its
// right by that many sixths of the way to a cell's outermost corner. The others lie to its left.
pub type Lane = Int where -3 <= it <= 3

pub type Lean = left | right

pub type Ray {
  from: Cell,
  to: Cell,
  direction: Point,
  // How far to the right of the line between the centers it runs, in twelfths of `rightward`'s
  // unit. It's odd, and a corner's is even.
  offset: Int,
}

pub fn Ray.new(from: Cell, to: Cell, lane: Lane, lean: Lean) -> Ray {
  direction = Point { x: to.center().x - from.center().x, y: to.center().y - from.center().y }
  hair = if lean is :left { -1 } else { 1 }
  Ray { from, to, direction, offset: 2 * lane * half_width(direction) + hair }
}

// Does the ray get from its first cell to its last without crossing a wall or a closed door?
pub fn Ray.is_clear(self, map: Board) -> Bool {
  ahead = heading(@direction)
  var cell = @from
  while cell != @to {
    side = @exit(cell, ahead)
    if map.barrier(cell.edge(side)).blocks_sight { return false }
    cell = cell.neighbor(side)
  }

  true
}

// The side by which the ray leaves a cell. It's the one ahead, unless the ray misses that.
fn Ray.exit(self, cell: Cell, ahead: Side) -> Side {
  if @has_on_right(cell, corner(counterclockwise(ahead))) { return counterclockwise(ahead) }
  if @has_on_right(cell, corner(ahead)) { ahead } else { clockwise(ahead) }
}

// Is this corner of the cell on the ray's right?
fn Ray.has_on_right(self, cell: Cell, way: Point) -> Bool {
  x = cell.center().x - @from.center().x + way.x
  y = cell.center().y - @from.center().y + way.y
  12 * rightward(@direction, Point { x, y }) > @offset
}

// How far `way` leads to the right of `direction`. The unit depends only on `direction`.
fn rightward(direction: Point, way: Point) -> Int { direction.x * way.y - direction.y * way.x }

// How far a cell's outermost corner is from its center, in `rightward`'s unit.
fn half_width(direction: Point) -> Int {
  direction.x.abs() + max(direction.x.abs(), direction.y.abs())
}

// The side that faces most nearly in this direction.
fn heading(direction: Point) -> Side {
  if direction.x.abs() >= direction.y.abs() {
    return if direction.x > 0 { :e } else { :w }
  }

  if direction.y > 0 {
    return if direction.x > 0 { :se } else { :sw }
  }

  if direction.x > 0 { :ne } else { :nw }
}
