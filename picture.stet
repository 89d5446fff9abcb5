// The map format, which is a picture of the map.
//
//    / \ / \ / \
//   | .   . | . |
//    \     + \ / \
//     | . ' .   . |
//      \ / \ / \ /
pub module

import ./board { Barrier, Board, Extent, max_extent }
import ./hex { Cell, Edge, Side }
import ./src/lines { Line, content_lines }

// Lines and columns count from 1, as they do in an editor.
pub type BadMap =
  | empty
  | unfinished(line: Int)
  | too_large(line: Int)
  | extra_line(line: Int)
  | short_line(line: Int)
  | unexpected(line: Int, column: Int, expected: Text)

pub BadMap is Shown {
  fn text(self) -> Text {
    match self {
      :empty => "a map needs a row of cells, and a line of edges above and below each row"
      :unfinished(line) => "line {line}: the map is unfinished, as it has no bottom wall"
      :too_large(line) =>
        "line {line}: a map can't have more than {max_extent.with_commas()} rows or columns"
      :extra_line(line) => "line {line}: it comes after the map's bottom wall"
      :short_line(line) => "line {line}: it ends before the map's rim"
      :unexpected(line, column, expected) => "line {line}, column {column}: expected {expected}"
    }
  }
}

// What one character of the picture stands for.
type Slot = cell(Cell) | edge(Edge) | gap

// A cell takes four characters across and two lines down. `line` and `at` count from 0.
fn slot(map: Board, line: Int, at: Int) -> Slot {
  // A line of edges belongs to the row below it.
  row = line / 2
  across = at - 2 * (row % 2)
  cell = Cell(across.floor_div(4), row)
  side: Side = match (line % 2, across.floor_mod(4)) {
    (0, 1) => :nw
    (0, 3) => :ne
    (1, 0) => :w
    (1, 2) if map.has(cell) => return :cell(cell)
    else => return :gap
  }

  if map.has(cell) or map.has(cell.neighbor(side)) { :edge(cell.edge(side)) } else { :gap }
}

fn line_width(map: Board) -> Int { 4 * map.columns + 3 }

table glyph(barrier: Barrier, side: Side) -> Char {
  :nothing     | _          => ' '
  :closed_door | _          => '+'
  :open_door   | _          => '\''
  :wall        | :e or :w   => '|'
  :wall        | :nw or :se => '/'
  :wall        | :ne or :sw => '\\'
}

// Draws the map, with `mark` choosing what's shown in each cell.
pub fn draw_marked(map: Board, mark: fn(Cell) -> Char) -> Text {
  var picture = ""
  for line in 0..=2 * map.rows {
    var text = ""
    for at in 0..line_width(map) {
      text.push_char(match slot(map, line, at) {
        :cell(cell) => mark(cell)
        :edge(edge) => glyph(map.barrier(edge), edge.side)
        :gap => ' '
      })
    }

    picture.add("{text.trim_end()}\n")
  }

  picture
}

// Draws the map as `parse` reads it.
pub fn draw(map: Board) -> Text { draw_marked(map, _ => '.') }

// Reads a picture. Blank lines, and lines that begin with #, are skipped. A mistake names the first
// line with which the lines so far are neither a map nor the start of one, or else the last line.
pub fn parse(text: Str) -> Board fails BadMap {
  claim never panics
  claim terminates

  lines = content_lines(text)
  top = lines.first() else fail BadMap.empty
  columns = Extent.of(max(top.text.size / 4, 1)) else fail BadMap.too_large(top.number)

  // With no bottom wall, the lines are read as the start of a map that goes on below them.
  bottom = find_bottom_wall(lines, columns) else lines.size
  rows = min(bottom.ceil_div(2), max_extent)

  // Reading stops at the first line that's too short, so the board needs no rows below that. A
  // small file then can't ask for a huge one.
  first_short = lines.find_where(line => line.text.size < 4 * columns) else lines.size
  var map = Board(columns, min(rows, first_short / 2 + 1))
  for index, line in lines {
    if index > bottom { fail BadMap.extra_line(line.number) }
    if index == 2 * max_extent and index < bottom { fail BadMap.too_large(line.number) }
    if index == first_short { fail BadMap.short_line(line.number) }
    for at in 0..max(line.text.size, line_width(map)) {
      found = if at < line.text.size { Char(line.text[at]) } else { ' ' }
      if read_slot(edit map, slot(map, index, at), found) is some(expected) {
        fail BadMap.unexpected(line.number, at + 1, expected)
      }
    }
  }

  if bottom == lines.size { fail BadMap.unfinished(lines[bottom - 1].number) }
  map
}

// The position of the first whole bottom wall. A damaged one counts too, if no row of cells follows
// it, so that its mistake is put at the right column.
fn find_bottom_wall(lines: [Line], columns: Extent) -> Int? {
  whole = ` \ /`.repeat(columns)
  last_row = lines.find_last_where(line => line.text.trim_start().starts_with("|")) else 0
  for index in 2..lines.size by 2 {
    text = lines[index].text

    // Between two rows, the rim has one more edge, which is at the east and the west end by turns.
    rim_goes_on = text.size == 4 * columns + 2
      and if index % 4 == 2 { text.ends_with(`\`) } else { text.starts_with(" /") }
    if text.trim_start() == whole.trim_start() or (index >= last_row and not rim_goes_on) {
      return index
    }
  }

  none
}

// Puts what a character shows on the map. If it doesn't belong there, returns what does.
fn read_slot(edit map: Board, slot: Slot, found: Char) -> Text? {
  match slot {
    :gap => if found != ' ' { return "a space" }
    :cell(_) => if found != '.' { return ". for a cell" }
    :edge(edge) if map.is_inner(edge) => {
      barrier = Barrier.all.first_where(barrier => glyph(barrier, edge.side) == found)
        else return "{glyph(:wall, edge.side)} for a wall, + or ' for a door, or a space"
      map.place(edge, barrier) catch _ { panic("an inner edge can hold anything") }
    }
    :edge(edge) => {
      wall = glyph(:wall, edge.side)
      if found != wall { return "{wall} for the wall around the map" }
    }
  }

  none
}
