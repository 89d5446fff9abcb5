// The part of a map that's worth looking at from a cell.
import ../board { Board }
import ./geometry { is_sealed }
import ../hex { Cell }
import ../hexsight { Range }
import ./rules { is_in_range }

// The rows from `top` and the columns from `left`, up to but not including `bottom` and `right`.
pub data Window { top: Int, bottom: Int, left: Int, right: Int }

// A step changes the row and the column by at most 1, so this holds every cell that's in range.
pub fn Window.new(map: Board, viewer: Cell, range: Range?) -> Window {
  proved require map.has(viewer)

  claim 0 <= result.top <= viewer.row < result.bottom <= map.rows
  claim 0 <= result.left <= viewer.column < result.right <= map.columns
  claim every cell: Cell {
    if map.has(cell) and is_in_range(viewer, cell, range) {
      result.top <= cell.row < result.bottom and result.left <= cell.column < result.right
    }
  }

  claim if range is some(steps) {
    result.bottom - result.top <= 2 * steps + 1 and result.right - result.left <= 2 * steps + 1
  }

  // No time is spent on a cell that's sealed off from the viewer.
  claim every room: Set<Cell> {
    every cell: Cell {
      if is_sealed(map, room)
          and room.has(viewer)
          and result.top <= cell.row < result.bottom
          and result.left <= cell.column < result.right {
        room.has(cell)
      }
    }
  }

  claim never panics

  limit = range else return Window { top: 0, bottom: map.rows, left: 0, right: map.columns }
  Window {
    top: viewer.row - min(limit, viewer.row),
    bottom: viewer.row + 1 + min(limit, map.rows - 1 - viewer.row),
    left: viewer.column - min(limit, viewer.column),
    right: viewer.column + 1 + min(limit, map.columns - 1 - viewer.column),
  }
}
