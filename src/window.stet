// The part of a map that's worth looking at from a cell.
import ../board { Board }
import ../hex { Cell }
import ../hexsight { Range }

// The rows from `top` and the columns from `left`, up to but not including `bottom` and `right`.
pub data Window { top: Int, bottom: Int, left: Int, right: Int }

// A step changes the row and the column by at most 1, so this holds every cell that's in range.
pub fn Window.new(map: Board, viewer: Cell, range: Range?) -> Window {
  proved require map.has(viewer)

  claim result.is_on(map) and result.has(viewer)
  claim result.surrounds(map, viewer, range)
  claim if range is some(steps) {
    result.bottom - result.top <= 2 * steps + 1 and result.right - result.left <= 2 * steps + 1
  }

  claim never panics

  limit = range else return Window { top: 0, bottom: map.rows, left: 0, right: map.columns }
  Window {
    top: viewer.row - min(limit, viewer.row),
    bottom: viewer.row + 1 + min(limit, map.rows - 1 - viewer.row),
    left: viewer.column - min(limit, viewer.column),
    right: viewer.column + 1 + min(limit, map.columns - 1 - viewer.column),
  }
}

pub fn Window.has(self, cell: Cell) -> Bool {
  @top <= cell.row < @bottom and @left <= cell.column < @right
}

pub fn Window.size(self) -> Int { (@bottom - @top) * (@right - @left) }

pub spec fn Window.is_on(self, map: Board) -> Bool {
  0 <= @top and @bottom <= map.rows and 0 <= @left and @right <= map.columns
}

// It has each cell of the map that's no more rows or columns from the viewer than the range.
pub spec fn Window.surrounds(self, map: Board, viewer: Cell, range: Range?) -> Bool {
  steps = range else board.max_extent
  @top <= max(viewer.row - steps, 0)
    and @bottom >= min(viewer.row + steps + 1, map.rows)
    and @left <= max(viewer.column - steps, 0)
    and @right >= min(viewer.column + steps + 1, map.columns)
}
