// What has to be visible. These laws speak only of rows, columns and walls, so they'd catch a rule
// that hides too much even if the code followed it. None of this runs.
part proofs/rectangle

import ../board { Board }
import ./geometry { course, crosses, crosses_nothing, is_shut, way }
import ../hex { Cell, Edge, Side, step }
import ./proofs/bounds { meets, meets_both_cells, stays_in_bounds }
import ./ray { Lane, Lean, Ray }
import ./rules { is_open }
import ../hexsight { can_see, look, view }

// The cell is in the rectangle that has `a` and `b` at its corners, or within `margin` of it.
pub spec fn is_between(a: Cell, b: Cell, cell: Cell, margin: Int) -> Bool {
  min(a.column, b.column) - margin <= cell.column <= max(a.column, b.column) + margin
    and min(a.row, b.row) - margin <= cell.row <= max(a.row, b.row) + margin
}

// No wall or closed door stands between two cells of that rectangle. The rim counts as a wall.
pub spec fn is_open_ground(map: Board, a: Cell, b: Cell, margin: Int) -> Bool {
  every edge: Edge {
    if map.has(edge.cell)
        and is_between(a, b, edge.cell, margin)
        and is_between(a, b, edge.cell.neighbor(edge.side), margin) {
      not is_shut(map, edge)
    }
  }
}

pub proof fn open_ground_hides_nothing(map: Board, a: Cell, b: Cell) {
  require map.has(a) and map.has(b) and is_open_ground(map, a, b, 0)

  claim can_see(map, a, b) and look(map, a, b) != :hidden

  ray = Ray { from: a, to: b, lane: 0, lean: inward(a, b) }
  crosses_open_ground(map, ray, 0)
}

pub proof fn distant_walls_give_no_cover(map: Board, a: Cell, b: Cell) {
  require map.has(a) and map.has(b) and is_open_ground(map, a, b, 1)

  claim look(map, a, b) == :visible(:exposed)

  prove every lane: Lane { is_open(map, a, b, lane, :anywhere) } by {
    crosses_open_ground(map, Ray { from: a, to: b, lane, lean: :left }, 1)
  }
}

pub proof fn all_of_an_empty_map_is_in_view(map: Board, viewer: Cell, cell: Cell) {
  require every edge: Edge {
    if map.is_inner(edge) { not is_shut(map, edge) }
  }

  require map.has(viewer) and map.has(cell)

  claim view(map, viewer).has(cell)

  crosses_open_ground(map, Ray { from: viewer, to: cell, lane: 0, lean: inward(viewer, cell) }, 0)
}

pub proof fn a_cell_sees_itself(map: Board, cell: Cell) {
  require map.has(cell)

  claim look(map, cell, cell) == :visible(:exposed)
  claim view(map, cell).get(cell) == :exposed

  prove every lane: Lane { is_open(map, cell, cell, lane, :anywhere) }
}

// Only the edge between two neighbors matters, whatever stands around them.
pub proof fn neighbors_see_each_other(map: Board, cell: Cell, side: Side) {
  require map.is_inner(Edge { cell, side })

  claim look(map, cell, cell.neighbor(side))
    == if is_shut(map, Edge { cell, side }) { :hidden } else { :visible(:exposed) }

  next = cell.neighbor(side)
  prove every lane: Lane {
    is_open(map, cell, next, lane, :anywhere) == not is_shut(map, Edge { cell, side })
      or (lane != 0 and is_shut(map, Edge { cell, side }))
  } by {
    one_step(
      map,
      Ray { from: cell, to: next, lane, lean: if lane > 0 { :left } else { :right } },
      side,
    )
    if lane == 0 {
      one_step(map, Ray { from: cell, to: next, lane, lean: :left }, side)
    }
  }
}
