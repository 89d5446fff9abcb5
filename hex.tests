test "odd rows lie half a cell to the east" {
  expect Side.all.map(side => "{Cell(2, 2).neighbor(side)}").join(" ") == "3,2 2,3 1,3 1,2 1,1 2,1"
  expect Side.all.map(side => "{Cell(2, 1).neighbor(side)}").join(" ") == "3,1 3,2 2,2 1,1 2,0 3,0"
}

test "an edge has a name from each of its cells" (column: i8, row: i8, side: Side) {
  edge = Cell(column, row).edge(side)
  expect edge.flipped() != edge
  expect edge.flipped().flipped() == edge
}

test "turns follow the order of the sides" {
  side = each(Side.all)
  expect Int(clockwise(side)) == (Int(side) + 1) % 6
  expect Int(counterclockwise(side)) == (Int(side) + 5) % 6
  expect Int(opposite(side)) == (Int(side) + 3) % 6
}

test "cells and edges read back as they're written" (edge: Edge) {
  expect Cell.read("{edge.cell}") == edge.cell
  expect Edge.read("{edge}") == edge
}

test "other text is neither a cell nor an edge" {
  expect Cell.read(each("", "1", "1,", "1,2,3", "a,2", "1, 2", "1,99999999999999999999")) is none
  expect Edge.read(each("", "1,2", "1,2,", "1,2,n", "1,e", "1,2,3,e")) is none
}
