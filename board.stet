// A map: a rectangle of cells, with walls and doors along their edges.
pub module

import ./hex { Cell, Edge }

// Lines are worked out exactly in 64 bits, and this keeps their products in range.
pub const max_extent = 100_000_000

// A number of columns or rows.
pub type Extent = Int where 1 <= it <= max_extent

// What stands on an edge.
pub table Barrier | blocks_sight: Bool {
  nothing         | false
  wall            | true
  closed_door     | true
  open_door       | false
}

// Why a call was refused. A call that's refused changes nothing.
pub type Problem = off_map(Cell) | on_rim(Edge) | no_door(Edge)

pub Problem is Shown {
  fn text(self) -> Text {
    match self {
      :off_map(cell) => "cell {cell} isn't on the map"
      :on_rim(edge) => "edge {edge} is on the map's rim, which is always a wall"
      :no_door(edge) => "there's no door at {edge}"
    }
  }
}

// A cell keeps three of its edges, and its neighbors keep the rest. Each edge is stored once, so
// the cells on its two sides can't disagree about it.
data OwnEdges { e: Barrier = :nothing, se: Barrier = :nothing, sw: Barrier = :nothing }

pub type Board {
  pub readonly columns: Extent,
  pub readonly rows: Extent,
  edges: List<List<OwnEdges>>,
}
  claim @edges.size == @rows
  claim every row in @edges { row.size == @columns }

// Makes a map with nothing on it but the wall around its rim.
pub fn Board.new(columns: Extent, rows: Extent) -> Board {
  claim result.columns == columns and result.rows == rows
  claim every edge: Edge {
    if result.is_inner(edge) { result.barrier(edge) == :nothing }
  }

  Board { columns, rows, edges: List.filled(rows, List.filled(columns, OwnEdges {})) }
}

// Adds a row to the south of a map that's being read.
internal fn Board.add_row(edit self) {
  proved require @rows < max_extent

  claim @columns == old @columns and @rows == old @rows + 1

  @edges.push(List.filled(@columns, OwnEdges {}))
  @rows += 1
}

pub fn Board.has(self, cell: Cell) -> Bool { 0 <= cell.column < @columns and 0 <= cell.row < @rows }

// Is the edge between two cells of the map?
pub fn Board.is_inner(self, edge: Edge) -> Bool {
  @has(edge.cell) and @has(edge.cell.neighbor(edge.side))
}

// The rim and everything beyond it is wall.
pub fn Board.barrier(self, edge: Edge) -> Barrier {
  claim if not @is_inner(edge) { result == :wall }
  claim never panics

  if not @is_inner(edge) { return :wall }
  here = edge.cell
  there = here.neighbor(edge.side)
  match edge.side {
    :e => @edges[here.row][here.column].e
    :se => @edges[here.row][here.column].se
    :sw => @edges[here.row][here.column].sw
    :w => @edges[there.row][there.column].e
    :nw => @edges[there.row][there.column].se
    :ne => @edges[there.row][there.column].sw
  }
}

// Can sight cross the inner edge to a cell's east? This is quicker than `barrier` along a row.
internal inline fn Board.opens_east(self, cell: Cell) -> Bool {
  proved require @is_inner(cell.edge(:e))

  claim result == not @barrier(cell.edge(:e)).blocks_sight

  not @edges[cell.row][cell.column].e.blocks_sight
}

// Replaces what stands on an edge between two cells of the map.
pub fn Board.place(edit self, edge: Edge, barrier: Barrier) fails Problem {
  claim succeeds == (old self).is_inner(edge)
  claim if succeeds { @differs_only_at(old self, edge, barrier) } else { identical(self, old self) }
  claim never panics

  if not @has(edge.cell) { fail Problem.off_map(edge.cell) }
  if not @is_inner(edge) { fail Problem.on_rim(edge) }
  here = edge.cell
  there = here.neighbor(edge.side)
  match edge.side {
    :e => @edges[here.row][here.column].e = barrier
    :se => @edges[here.row][here.column].se = barrier
    :sw => @edges[here.row][here.column].sw = barrier
    :w => @edges[there.row][there.column].e = barrier
    :nw => @edges[there.row][there.column].se = barrier
    :ne => @edges[there.row][there.column].sw = barrier
  }
}

// Opens or closes the door on an edge. It may be that way already.
pub fn Board.set_door(edit self, edge: Edge, is_open: Bool) fails Problem {
  spec door = if is_open { Barrier.open_door } else { Barrier.closed_door }

  claim succeeds == ((old self).barrier(edge) is :closed_door | :open_door)
  claim if succeeds { @differs_only_at(old self, edge, door) } else { identical(self, old self) }
  claim never panics

  if @barrier(edge) is not :closed_door | :open_door { fail Problem.no_door(edge) }
  @place(edge, if is_open { :open_door } else { :closed_door })
}

// The edge now holds `barrier`, under both of its names, and the rest of the map is as it was.
pub spec fn Board.differs_only_at(self, before: Board, edge: Edge, barrier: Barrier) -> Bool {
  @columns == before.columns and @rows == before.rows and every other: Edge {
    @barrier(other)
      == if other == edge or other == edge.flipped() { barrier } else { before.barrier(other) }
  }
}

pub proof fn both_sides_agree(map: Board, edge: Edge) {
  require map.has(edge.cell)

  claim map.barrier(edge) == map.barrier(edge.flipped())
}
