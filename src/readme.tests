// The example in README.md. test/from_a_game.sh runs it from another project.
import hexsight
import hexsight/board { Board }
import hexsight/hex { Cell }
import hexsight/skirmish { Unit }

test "a guard behind a door" {
  var map = Board(8, 5)  // Or picture.parse(text).
  door = Cell(3, 2).edge(:e)
  map.place(door, :closed_door)
  expect hexsight.look(map, Cell(1, 2), Cell(6, 2)) == :hidden

  map.set_door(door, is_open: true)
  expect hexsight.look(map, Cell(1, 2), Cell(6, 2)) == :visible(:exposed)
  expect hexsight.can_see(map, Cell(6, 2), Cell(1, 2))
  expect hexsight.view(map, Cell(1, 2)).get(Cell(6, 2)) == :exposed
}

test "an archer at a corner" {
  var map = Board(9, 9)
  map.place(Cell(4, 1).edge(:sw), :wall)
  archer = Unit { name: "ann", team: "blue", cell: Cell(4, 1) }
  orc = Unit { name: "orc", team: "red", cell: Cell(4, 7) }
  expect archer.cell.distance(orc.cell) == 6
  expect not hexsight.can_see(map, archer.cell, orc.cell, range: 5)
  expect hexsight.shelter(map, viewer: orc.cell, target: archer.cell) == :medium

  contact = skirmish.contacts(map, [archer, orc])[0]
  expect contact.first_shelter == :medium and contact.second_shelter == :exposed

  seen = skirmish.seen_by(map, [archer, orc], "red", range: 3)
  expect seen.get(orc.cell) == :friend and not seen.has(archer.cell)
  expect skirmish.known_map(map, seen).barrier(Cell(4, 1).edge(:sw)) == :nothing
  expect skirmish.nearest_enemies(map, [archer, orc], "red", seen)[0].threat is none

  in_daylight = skirmish.seen_by(map, [archer, orc], "red")
  nearest = skirmish.nearest_enemies(map, [archer, orc], "red", in_daylight)[0]
  expect nearest.unit == orc and nearest.threat == skirmish.Threat { enemy: archer, distance: 6 }
}
