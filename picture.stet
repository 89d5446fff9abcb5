// The map format, which is a picture of the map.
//
//    / \ / \ / \
//   | .   . | . |
//    \     + \ / \
//     | . ' .   . |
//      \ / \ / \ /
pub module

import ./board { Barrier, Board, Extent, max_extent }
import ./hex { Cell, Edge, Side }
import ./src/lines { Line, content_lines }

// Lines and columns count from 1, as they do in an editor.
pub type BadMap =
  | empty
  | unfinished(line: Int)
  | too_large(line: Int)
  | extra_line(line: Int)
  | short_line(line: Int)
  | unexpected(line: Int, column: Int, expected: Text)

pub BadMap is Shown {
  fn text(self) -> Text {
    match self {
      :empty => "a map needs a row of cells, and a line of edges above and below each row"
      :unfinished(line) => "line {line}: the map is unfinished, as it has no bottom wall"
      :too_large(line) =>
        "line {line}: a map can't have more than {max_extent.with_commas()} rows or columns"
      :extra_line(line) => "line {line}: it comes after the map's bottom wall"
      :short_line(line) => "line {line}: it ends before the map's rim"
      :unexpected(line, column, expected) => "line {line}, column {column}: expected {expected}"
    }
  }
}

// What one character of the picture stands for. An `edge` lies between two cells.
type Slot = cell(Cell) | edge(Edge) | rim(Side) | gap

// Where everything stands in the picture of a map of this size. Its lines, and the characters in
// them, count from 0.
data Layout { columns: Extent, rows: Size }

// A cell takes this many characters across, and two lines down.
const cell_width = 4

fn Layout.of(map: Board) -> Layout { Layout { columns: map.columns, rows: map.rows } }

fn Layout.has(self, cell: Cell) -> Bool { 0 <= cell.column < @columns and 0 <= cell.row < @rows }

fn Layout.last_line(self) -> Int { 2 * @rows }

// Reading or drawing a map takes much longer if this, `slot_beside` and `width` aren't inlined.
inline fn Layout.slot(self, line: Int, at: Int) -> Slot {
  // A line of edges belongs to the row below it.
  row = line / 2
  across = at - 2 * (row % 2)
  cell = Cell(across.floor_div(cell_width), row)
  match (line % 2, across.floor_mod(cell_width)) {
    (0, 1) => @slot_beside(cell, :nw)
    (0, 3) => @slot_beside(cell, :ne)
    (1, 0) => @slot_beside(cell, :w)
    (1, 2) if @has(cell) => :cell(cell)
    else => :gap
  }
}

inline fn Layout.slot_beside(self, cell: Cell, side: Side) -> Slot {
  if @has(cell) and @has(cell.neighbor(side)) { return :edge(cell.edge(side)) }
  if @has(cell) or @has(cell.neighbor(side)) { :rim(side) } else { :gap }
}

// A line ends with the rim, which is less than a cell past the end of the top wall.
inline fn Layout.width(self, line: Int) -> Int {
  for at in reverse 0..cell_width * (@columns + 1) - 1 {
    if @slot(line, at) is :rim(_) { return at + 1 }
  }

  0
}

// The character of the rim that stands here, or else a space.
fn Layout.outline(self, line: Int, at: Int) -> Char {
  if @slot(line, at) is :rim(side) { glyph(:wall, side) } else { ' ' }
}

table glyph(barrier: Barrier, side: Side) -> Char {
  :nothing     | _          => ' '
  :closed_door | _          => '+'
  :open_door   | _          => '\''
  :wall        | :e or :w   => '|'
  :wall        | :nw or :se => '/'
  :wall        | :ne or :sw => '\\'
}

// Draws the map, with `mark` choosing what's shown in each cell.
pub fn draw_marked(map: Board, mark: fn(Cell) -> Char) -> Text {
  layout = Layout.of(map)
  var picture = ""
  for line in 0..=layout.last_line() {
    for at in 0..layout.width(line) {
      picture.push_char(match layout.slot(line, at) {
        :cell(cell) => mark(cell)
        :edge(edge) => glyph(map.barrier(edge), edge.side)
        :rim(side) => glyph(:wall, side)
        :gap => ' '
      })
    }

    picture.add("\n")
  }

  picture
}

// Draws the map as `parse` reads it.
pub fn draw(map: Board) -> Text { draw_marked(map, _ => '.') }

// Reads a picture from the top, until a line doesn't fit. That line is named, or the last one if
// the picture stops too soon. Blank lines, and lines that begin with #, are skipped.
pub fn parse(text: Str) -> Board fails BadMap {
  claim never panics
  claim terminates

  lines = content_lines(text)
  top = lines.first() else fail BadMap.empty

  // The map grows as its rows are read, so a small file can't ask for a huge one.
  var map = first_row(top)
  for index, line in lines {
    layout = Layout.of(map)
    if index > layout.last_line() { fail BadMap.extra_line(line.number) }
    if index == layout.last_line() and not is_bottom_wall(layout, line.text, lines[index + 1..]) {
      add_row(edit map, line)
    }

    read_line(edit map, index, line)
  }

  if lines.size <= Layout.of(map).last_line() {
    fail BadMap.unfinished(lines[lines.size - 1].number)
  }

  map
}

// A map of one row, which is as wide as its top wall.
fn first_row(top: Line) -> Board fails BadMap {
  columns = Extent.of(max(top.text.size / cell_width, 1)) else fail BadMap.too_large(top.number)
  Board(columns, 1)
}

fn add_row(edit map: Board, above: Line) fails BadMap {
  if map.rows == max_extent { fail BadMap.too_large(above.number) }
  map.add_row()
}

// Puts what a line shows on the map, or fails if it doesn't fit there.
fn read_line(edit map: Board, index: Int, line: Line) fails BadMap {
  layout = Layout.of(map)
  width = layout.width(index)

  // A line that's at least as long as the top wall gets the column of what it lacks.
  if line.text.size < width and line.text.size < layout.width(0) {
    fail BadMap.short_line(line.number)
  }

  for at in 0..max(line.text.size, width) {
    found = if at < line.text.size { Char(line.text[at]) } else { ' ' }
    if read_slot(edit map, layout.slot(index, at), found) is some(expected) {
      fail BadMap.unexpected(line.number, at + 1, expected)
    }
  }
}

// Puts what a character shows on the map. If it doesn't belong there, returns what does.
fn read_slot(edit map: Board, slot: Slot, found: Char) -> Text? {
  match slot {
    :gap => if found != ' ' { return "a space" }
    :cell(_) => if found != '.' { return ". for a cell" }
    :edge(_) if found == ' ' => {}  // A new row has nothing on it.
    :edge(edge) => {
      barrier = Barrier.all.first_where(barrier => glyph(barrier, edge.side) == found)
        else return "{glyph(:wall, edge.side)} for a wall, + or ' for a door, or a space"
      map.place(edge, barrier) catch _ { panic("an inner edge can hold anything") }
    }
    :rim(side) => {
      wall = glyph(:wall, side)
      if found != wall { return "{wall} for the wall around the map" }
    }
  }

  none
}

// Is the line below the last row so far meant as the bottom wall, and not as the top of another
// row? If it fits as either, this says which. If it fits as neither, it's refused both ways, and
// this guess only decides how the mistake is described.
fn is_bottom_wall(layout: Layout, text: Str, below: [Line]) -> Bool {
  has_cells_below = below.any(line => line.text.trim_start().starts_with("|"))
  if has_cells_below { is_whole_wall(layout, text) } else { not rim_goes_on(layout, text) }
}

// Would this be the bottom wall if it were rightly indented?
fn is_whole_wall(layout: Layout, text: Str) -> Bool {
  wall = text.trim_start()
  line = layout.last_line()
  width = layout.width(line)
  indent = width - wall.size
  indent >= 0 and every at in 0..width {
    layout.outline(line, at) == if at < indent { ' ' } else { Char(wall[at - indent]) }
  }
}

// With another row, the rim would have one more edge in this line. Does the text have that edge,
// and is it as wide as the line would then be?
fn rim_goes_on(layout: Layout, text: Str) -> Bool {
  line = layout.last_line()
  taller = Layout { ..layout, rows: layout.rows + 1 }
  if text.size != taller.width(line) { return false }
  for at, byte in text.bytes {
    if layout.slot(line, at) is :gap and taller.slot(line, at) is :rim(side) {
      return Char(byte) == glyph(:wall, side)
    }
  }

  false
}
