import ./src/boards { Battle, seal }
import ./src/model

fn unit(team: Str, column: Int, row: Int) -> Unit {
  Unit { name: "{team}-{column}-{row}", team, cell: Cell(column, row) }
}

test "a contact gives each unit its own shelter" {
  var map = Board(9, 9)
  map.place(Cell(4, 1).edge(:sw), :wall)
  units = [unit("blue", 4, 1), unit("blue", 4, 1), unit("red", 4, 7)]
  contact = Contact {
    first: 0,
    first_shelter: :medium,
    second: 2,
    second_shelter: :exposed,
    distance: 6,
  }

  expect contacts(map, units, range: 6) == [contact, Contact { ..contact, first: 1 }]
  expect contacts(map, units, range: 5).is_empty()
  expect contacts(map, []).is_empty()
}

test "contacts agree with the model, in order" (battle: Battle) {
  (map, units, range) = battle.build()
  walls = model.walls_of(map)
  var expected = List<Contact>()
  for first, one in units {
    distances = model.distances(map, one.cell)
    for second, other in units {
      distance = distances.get(other.cell) else panic("it's on the map")
      if second <= first or one.team == other.team { continue }
      if range is some(limit) and distance > limit { continue }
      first_shelter = model.shelter(walls, other.cell, one.cell) else continue
      second_shelter = model.shelter(walls, one.cell, other.cell) else panic("sight is mutual")
      expected.push(Contact { first, first_shelter, second, second_shelter, distance })
    }
  }

  expect contacts(map, units, range) == expected
}

test "a unit off the map is refused, even if it has no enemy" {
  stray = each(unit("blue", 3, 0), unit("red", Int.min_value(), Int.max_value()))
  expect contacts(Board(3, 3), [unit("blue", 0, 0), stray]) fails :off_map(_)
  expect seen_by(Board(3, 3), [unit("blue", 0, 0), stray], "blue") fails :off_map(_)
  expect nearest_enemies(Board(3, 3), [unit("blue", 0, 0), stray], "blue", Map()) fails :off_map(_)
}

test "what a team sees agrees with the model" (battle: Battle) {
  (map, units, range) = battle.build()
  expect seen_by(map, units, "blue", range) == model.seen_by(map, units, "blue", range)
}

test "an enemy in a friend's cell shows, whichever is listed first" {
  teams = each(["blue", "red"], ["red", "blue"], ["blue", "red", "blue"])
  seen = seen_by(Board(3, 3), teams.map(team => unit(team, 1, 1)), "blue", range: 0)
  expect seen == Map.of_pairs([(Cell(1, 1), Occupant.enemy)])
}

test "a team with no units sees nothing" {
  expect seen_by(Board(3, 3), [unit("blue", 1, 1)], "Blue").is_empty()
}

test "an enemy shows exactly when it's in contact with the team" (battle: Battle) {
  (map, units, range) = battle.build()
  seen = seen_by(map, units, "blue", range)
  found = contacts(map, units, range)
  for index, enemy in units {
    if enemy.team == "blue" { continue }
    expect (seen.get(enemy.cell) == :enemy) == found.any(contact => {
      (contact.first == index and units[contact.second].team == "blue")
        or (contact.second == index and units[contact.first].team == "blue")
    })
  }
}

test "a team knows only the walls and doors of the cells that it sees" {
  var map = Board(5, 1)
  map.place(Cell(0, 0).edge(:e), :open_door)
  map.place(Cell(1, 0).edge(:e), :closed_door)
  expected = map
  map.place(Cell(2, 0).edge(:e), :wall)
  map.place(Cell(3, 0).edge(:e), :open_door)
  expect known_map(map, seen_by(map, [unit("blue", 0, 0)], "blue")) == expected
}

// This runs out of time if each unit so much as visits each cell of the map.
test "the size of the map adds no work to what a team sees within a range" {
  units =
    List.filled_by(20_000, index => unit("blue", 3 * (index % 200) + 1, 3 * (index / 200) + 1))
  expect seen_by(Board(1000, 1000), units, "blue", range: 1).size == 7 * units.size
}

fn threats_to_blue(map: Board, units: [Unit], range: Range? = none) -> List<Threat?> {
  nearest_enemies(map, units, "blue", seen_by(map, units, "blue", range)).map(line => line.threat)
}

test "nearest enemies agree with the model, in order" (battle: Battle) {
  (map, units, range) = battle.build()
  expect nearest_enemies(map, units, "blue", seen_by(map, units, "blue", range))
    == model.nearest_enemies(map, units, "blue", range)
}

test "of enemies that are equally near, the earliest is named" {
  west = unit("wild", 1, 0)
  east = unit("red", 5, 0)
  (first, second) = each((west, east), (east, west))
  expect threats_to_blue(Board(7, 1), [unit("red", 0, 0), first, unit("blue", 3, 0), second])
    == [Threat { enemy: first, distance: 2 }]
}

test "an enemy is named only if some unit of the team sees it" {
  var map = Board(6, 1)
  map.place(Cell(3, 0).edge(:e), :closed_door)
  scout = unit("blue", 3, 0)
  lurker = unit("red", 4, 0)
  far = unit("red", 0, 0)
  expect threats_to_blue(map, [scout, lurker]) == [none]
  expect threats_to_blue(map, [scout, lurker, far]) == [Threat { enemy: far, distance: 3 }]
  expect threats_to_blue(map, [scout, lurker, far], range: 2) == [none]
  expect threats_to_blue(map, [scout, lurker, far, unit("blue", 4, 0)], range: 0)
    == [Threat { enemy: lurker, distance: 1 }, Threat { enemy: lurker, distance: 0 }]
}

// This runs out of time if each unit so much as visits each cell of the map.
test "a team in sealed rooms is quick with no range" {
  var map = Board(1000, 1000)
  units = List.filled_by(100, index => unit("blue", 100 * (index % 10) + 3, 100 * (index / 10) + 4))
  for member in units {
    seal(
      edit map,
      List.filled_by(
        100,
        at => Cell(member.cell.column - 3 + at % 10, member.cell.row - 4 + at / 10),
      ),
    )
  }

  expect seen_by(map, units, "blue").size == 100 * units.size
}

// A corridor that climbs from corner to corner, so that no rectangle around it is small.
fn staircase() -> List<Cell> {
  List.filled_by(
    1999,
    at => Cell(5 * (at / 10) + min(at % 10, 4), 5 * (at / 10) + max(at % 10 - 4, 0)),
  )
}

// This runs out of time if each call so much as visits each cell of the map.
test "with no range or a long one, sealed cells add no work, whatever the room or the call" {
  room = each([Cell(500, 500)], staircase())
  (barrier, range) = each<(board.Barrier, Range?)>((:wall, none), (:closed_door, 2000))
  var map = Board(1000, 1000)
  seal(edit map, room, barrier)
  for turn in 0..200 {
    cell = room[10 * turn % room.size]
    seen = seen_by(map, [unit("blue", cell.column, cell.row)], "blue", range)
    expect seen.has(cell) and seen.keys() == hexsight.view(map, cell, range).keys()
  }
}
