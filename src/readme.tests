// The example in README.md.
import ./hex { Cell }
import ./board { Board }
import ./sight

test "a guard behind a door" {
  var map = Board(8, 5)  // Or picture.parse(text).
  door = Cell(3, 2).edge(:e)
  map.place(door, :closed_door)
  expect sight.look(map, Cell(1, 2), Cell(6, 2)) == :hidden

  map.set_door(door, is_open: true)
  expect sight.look(map, Cell(1, 2), Cell(6, 2)) == :visible(:exposed)
  expect sight.can_see(map, Cell(6, 2), Cell(1, 2))
  expect sight.view(map, Cell(1, 2)).get(Cell(6, 2)) == :exposed
}
