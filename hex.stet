// The grid: cells, their sides, and where they lie on the plane.
//
// Hexagons have a corner at the top, and each odd row lies half a cell to the east of the even
// ones.
pub module

import ./src/geometry { steps_between }

// Columns count eastward and rows count southward, both from 0. A cell is written as COLUMN,ROW.
pub data Cell { column: Int, row: Int }

// A place on the plane. `x` counts half-widths of a cell eastward, and `y` counts quarter-heights
// southward, which makes every center and every corner a pair of whole numbers. The two units
// differ in length, but stretching a plane keeps straight lines straight.
pub data Point { x: Int, y: Int }

// The sides of a cell, in clockwise order.
pub type Side = e | se | sw | w | nw | ne

// The edge between a cell and its neighbor on one side. It's written as COLUMN,ROW,SIDE.
pub data Edge { cell: Cell, side: Side }

pub table clockwise(side: Side) -> Side {
  :e  => :se
  :se => :sw
  :sw => :w
  :w  => :nw
  :nw => :ne
  :ne => :e
}

pub table counterclockwise(side: Side) -> Side {
  :e  => :ne
  :se => :e
  :sw => :se
  :w  => :sw
  :nw => :w
  :ne => :nw
}

pub table opposite(side: Side) -> Side {
  :e  => :w
  :se => :nw
  :sw => :ne
  :w  => :e
  :nw => :se
  :ne => :sw
}

// The way from a cell's center to the center of its neighbor on that side.
pub table step(side: Side) -> Point {
  :e  => Point { x: 2, y: 0 }
  :se => Point { x: 1, y: 3 }
  :sw => Point { x: -1, y: 3 }
  :w  => Point { x: -2, y: 0 }
  :nw => Point { x: -1, y: -3 }
  :ne => Point { x: 1, y: -3 }
}

// The way from a cell's center to the clockwise end of that side.
pub table corner(side: Side) -> Point {
  :e  => Point { x: 1, y: 1 }
  :se => Point { x: 0, y: 2 }
  :sw => Point { x: -1, y: 1 }
  :w  => Point { x: -1, y: -1 }
  :nw => Point { x: 0, y: -2 }
  :ne => Point { x: 1, y: -1 }
}

pub fn Cell.new(column: Int, row: Int) -> Cell { Cell { column, row } }

pub fn Cell.center(self) -> Point { Point { x: 2 * @column + @row.floor_mod(2), y: 3 * @row } }

pub fn Cell.neighbor(self, side: Side) -> Cell {
  claim result.center().x == @center().x + step(side).x
  claim result.center().y == @center().y + step(side).y

  shift = @row.floor_mod(2)
  match side {
    :e => Cell(@column + 1, @row)
    :se => Cell(@column + shift, @row + 1)
    :sw => Cell(@column + shift - 1, @row + 1)
    :w => Cell(@column - 1, @row)
    :nw => Cell(@column + shift - 1, @row - 1)
    :ne => Cell(@column + shift, @row - 1)
  }
}

// The fewest steps from neighbor to neighbor that lead to the other cell, ignoring walls.
pub fn Cell.distance(self, other: Cell) -> Int {
  claim result == steps_between(self, other)

  // Each step to another row also goes half a cell east or west, and any other goes a whole one.
  rows = (other.row - @row).abs()
  half_cells = (other.center().x - @center().x).abs()
  rows + max(half_cells - rows, 0) / 2
}

pub fn Cell.edge(self, side: Side) -> Edge { Edge { cell: self, side } }

// The same edge, as the cell on its other side names it.
pub fn Edge.flipped(self) -> Edge { @cell.neighbor(@side).edge(opposite(@side)) }

pub Cell is Shown {
  fn text(self) -> Text { "{@column},{@row}" }
}

pub Cell is FromText {
  misfit = "must be a cell, such as 3,2"

  fn read(text: Str) -> Cell? {
    (column, some(row)) = text.cut(',') else return none
    Cell(try column.to_int(), try row.to_int())
  }
}

pub Edge is Shown {
  fn text(self) -> Text { "{@cell},{@side.name}" }
}

pub Edge is FromText {
  misfit = "must be a cell and one of e, se, sw, w, nw and ne, such as 3,2,se"

  fn read(text: Str) -> Edge? {
    (cell, some(side)) = text.cut_last(',') else return none
    Edge { cell: try Cell.read(cell), side: try Side.from_name(side) }
  }
}
