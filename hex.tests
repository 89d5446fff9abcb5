import ./src/boards { Lookout, cells_of }
import ./src/model

test "odd rows lie half a cell to the east" {
  expect Side.all.map(side => "{Cell(2, 2).neighbor(side)}").join(" ") == "3,2 2,3 1,3 1,2 1,1 2,1"
  expect Side.all.map(side => "{Cell(2, 1).neighbor(side)}").join(" ") == "3,1 3,2 2,2 1,1 2,0 3,0"
}

test "an edge has a name from each of its cells" (column: i8, row: i8, side: Side) {
  edge = Cell(column, row).edge(side)
  expect edge.flipped() != edge
  expect edge.flipped().flipped() == edge
}

test "turns follow the order of the sides" {
  side = each(Side.all)
  expect Int(clockwise(side)) == (Int(side) + 1) % 6
  expect Int(counterclockwise(side)) == (Int(side) + 5) % 6
  expect Int(opposite(side)) == (Int(side) + 3) % 6
}

test "cells and edges read back as they're written" (edge: Edge) {
  expect Cell.read("{edge.cell}") == edge.cell
  expect Edge.read("{edge}") == edge
}

test "other text is neither a cell nor an edge" {
  expect Cell.read(each("", "1", "1,", "1,2,3", "a,2", "1, 2", "1,99999999999999999999")) is none
  expect Edge.read(each("", "1,2", "1,2,", "1,2,n", "1,e", "1,2,3,e")) is none
}

test "distance counts steps from neighbor to neighbor" {
  expect Cell(2, 2).distance(Cell(2, 2)) == 0
  expect Cell(2, 2).distance(Cell(2, 2).neighbor(each(Side.all))) == 1
  expect Cell(1, 3).distance(Cell(4, 5)) == 4
  expect Cell(0, 0).distance(Cell(1, 6)) == 6
  expect Cell(-2, -1).distance(Cell(1, 0)) == 3
  expect Cell(0, 0).distance(Cell(99_999_999, 99_999_999)) == 149_999_999
}

test "distance is the length of the shortest walk on the map" (lookout: Lookout) {
  (map, start) = lookout.build()
  expected = model.distances(map, start)
  for cell in cells_of(map) {
    expect start.distance(cell) == expected.get(cell)
    expect cell.distance(start) == expected.get(cell)
  }
}
