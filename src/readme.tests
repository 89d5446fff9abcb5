// The example in README.md. test/from_a_game.sh runs it from another project.
import hexsight
import hexsight/board { Board }
import hexsight/hex { Cell }

test "a guard behind a door" {
  var map = Board(8, 5)  // Or picture.parse(text).
  door = Cell(3, 2).edge(:e)
  map.place(door, :closed_door)
  expect hexsight.look(map, Cell(1, 2), Cell(6, 2)) == :hidden

  map.set_door(door, is_open: true)
  expect hexsight.look(map, Cell(1, 2), Cell(6, 2)) == :visible(:exposed)
  expect hexsight.can_see(map, Cell(6, 2), Cell(1, 2))
  expect hexsight.view(map, Cell(1, 2)).get(Cell(6, 2)) == :exposed
}
