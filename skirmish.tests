import ./src/boards { Battle }
import ./src/model

fn unit(team: Str, column: Int, row: Int) -> Unit {
  Unit { name: "{team}-{column}-{row}", team, cell: Cell(column, row) }
}

test "a contact gives each unit its own shelter" {
  var map = Board(9, 9)
  map.place(Cell(4, 1).edge(:sw), :wall)
  units = [unit("blue", 4, 1), unit("blue", 4, 1), unit("red", 4, 7)]
  contact = Contact {
    first: 0,
    first_shelter: :medium,
    second: 2,
    second_shelter: :exposed,
    distance: 6,
  }

  expect contacts(map, units, range: 6) == [contact, Contact { ..contact, first: 1 }]
  expect contacts(map, units, range: 5).is_empty()
  expect contacts(map, []).is_empty()
}

test "contacts agree with the model, in order" (battle: Battle) {
  (map, units, range) = battle.build()
  walls = model.walls_of(map)
  var expected = List<Contact>()
  for first, one in units {
    distances = model.distances(map, one.cell)
    for second, other in units {
      distance = distances.get(other.cell) else panic("it's on the map")
      if second <= first or one.team == other.team { continue }
      if range is some(limit) and distance > limit { continue }
      first_shelter = model.shelter(walls, other.cell, one.cell) else continue
      second_shelter = model.shelter(walls, one.cell, other.cell) else panic("sight is mutual")
      expected.push(Contact { first, first_shelter, second, second_shelter, distance })
    }
  }

  expect contacts(map, units, range) == expected
}

test "a unit off the map is refused, even if it has no enemy" {
  stray = each(unit("blue", 3, 0), unit("red", Int.min_value(), Int.max_value()))
  expect contacts(Board(3, 3), [unit("blue", 0, 0), stray]) fails :off_map(_)
}
