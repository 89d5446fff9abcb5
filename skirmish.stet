// Units in teams: which enemies see each other, and what each team may be shown.
pub module

import ./board { Board, Problem }
import ./hex { Cell, Edge, Side }
import ./hexsight { Cover, Range, look_around, shelter }
import ./src/region { Run, can_be_shared, move_region }
import ./src/rules {
  all_on, are_in_contact, are_in_order, comes_before, describes, enemies_in_sight, is_nearest,
  known_barrier, members_of, occupant_at, occupant_of, sees, team_sees,
}

// Units may share a cell, and never block sight.
pub data Unit { name: Text, team: Text, cell: Cell }

// Two units on different teams that see each other, each with its shelter from the other. `first`
// and `second` are their positions in the list of units, and `first` is the earlier.
pub data Contact {
  first: Int,
  first_shelter: Cover,
  second: Int,
  second_shelter: Cover,
  distance: Int,
}

// Who stands in a cell, to a team that sees it. A cell that holds both kinds counts as an enemy's.
pub type Occupant = nobody | friend | enemy

// One of a team's units, and its nearest enemy, or none if the team sees no enemy. This holds units
// and not their positions in the list, which would tell of the unseen ones before them.
pub data Nearest { unit: Unit, threat: Threat? }
pub data Threat { enemy: Unit, distance: Int }

// Every contact, in order of the first unit and then the second. Fails if a unit is off the map.
pub fn contacts(map: Board, units: [Unit], range: Range? = none) -> List<Contact> fails Problem {
  claim succeeds == all_on(map, units)
  claim if succeeds {
    every contact in result { describes(contact, map, units, range) }
  }

  claim if succeeds {
    every first in 0..units.size {
      every second in first + 1..units.size {
        if are_in_contact(map, units[first], units[second], range) {
          any contact in result { contact.first == first and contact.second == second }
        }
      }
    }
  }

  claim if succeeds { are_in_order(result) }
  claim never panics
  claim terminates

  check_cells(map, units)
  var found = List<Contact>()
  for first, one in units {
    for second in first + 1..units.size {
      invariant every contact in found { comes_before(contact, first, second) }

      other = units[second]
      if one.team != other.team
          and shelter(map, other.cell, one.cell, range) is some(first_shelter)
          and shelter(map, one.cell, other.cell, range) is some(second_shelter) {
        distance = one.cell.distance(other.cell)
        found.push(Contact { first, first_shelter, second, second_shelter, distance })
      }
    }
  }

  found
}

// Every cell that some unit of the team sees, with who stands there. Fails if a unit is off the
// map.
pub fn seen_by(map: Board, units: [Unit], team: Str, range: Range? = none) -> Map<Cell, Occupant>
    fails Problem {
  claim succeeds == all_on(map, units)
  claim if succeeds {
    every cell: Cell {
      result.get(cell) == occupant_of(map, units, team, cell, range)
    }
  }

  claim never panics
  claim terminates

  check_cells(map, units)
  var seen = cells_in_sight(map, units, team, range)
  mark_occupants(edit seen, units, team)
  seen
}

// The map as a team knows it: the rim, and the walls and doors of the cells that `seen_by` found.
pub fn known_map(map: Board, seen: Map<Cell, Occupant>) -> Board {
  claim result.columns == map.columns and result.rows == map.rows
  claim every edge: Edge { result.barrier(edge) == known_barrier(map, seen, edge) }
  claim never panics
  claim terminates

  var known = Board(map.columns, map.rows)
  for cell, _ in seen {
    invariant known.columns == map.columns and known.rows == map.rows
    invariant every edge: Edge {
      if map.is_inner(edge) {
        known.barrier(edge)
          == if [edge.cell, edge.flipped().cell].any(end => seen.has(end) and not _rest.has(end)) {
            map.barrier(edge)
          } else {
            :nothing
          }
      }
    }

    copy_edges(edit known, map, cell)
  }

  known
}

// Each of the team's units, in order, with the nearest of the enemies in the cells that `seen_by`
// found. Others don't count, as naming one would give it away. Fails if a unit is off the map.
pub fn nearest_enemies(
  map: Board,
  units: [Unit],
  team: Str,
  seen: Map<Cell, Occupant>,
) -> List<Nearest> fails Problem {
  spec members = members_of(units, team)

  claim succeeds == all_on(map, units)
  claim if succeeds {
    result.size == members.size and every at in 0..members.size {
      result[at].unit == members[at]
        and is_nearest(result[at].threat, members[at].cell, enemies_in_sight(units, team, seen))
    }
  }

  claim never panics
  claim terminates

  check_cells(map, units)
  enemies = units.filter(unit => unit.team != team and seen.has(unit.cell))
  units
    .filter(unit => unit.team == team)
    .map(unit => Nearest { unit, threat: nearest_to(unit.cell, enemies) })
}

// Of enemies that are equally near, this chooses the first.
fn nearest_to(cell: Cell, enemies: [Unit]) -> Threat? {
  claim is_nearest(result, cell, enemies)

  enemy = try enemies.min_by(other => cell.distance(other.cell))
  Threat { enemy, distance: cell.distance(enemy.cell) }
}

// Copies what stands on the six edges of a cell.
fn copy_edges(edit known: Board, map: Board, cell: Cell) {
  proved require known.columns == map.columns and known.rows == map.rows

  claim known.columns == map.columns and known.rows == map.rows
  claim every edge: Edge {
    if map.is_inner(edge) {
      known.barrier(edge)
        == if edge.cell == cell or edge.flipped().cell == cell {
          map.barrier(edge)
        } else {
          (old known).barrier(edge)
        }
    }
  }

  for done, side in Side.all {
    invariant every edge: Edge {
      if map.is_inner(edge) {
        known.barrier(edge)
          == if (edge.cell == cell and Int(edge.side) < done)
              or (edge.flipped().cell == cell and Int(edge.flipped().side) < done) {
                map.barrier(edge)
              } else {
                (old known).barrier(edge)
              }
      }
    }

    edge = cell.edge(side)
    if map.is_inner(edge) {
      known.place(edge, map.barrier(edge)) catch _ { panic("an inner edge can hold anything") }
    }
  }
}

// The cells that some unit of the team sees, with nobody in them yet. This is quicker than a view
// for each unit, as it works out no cover.
fn cells_in_sight(map: Board, units: [Unit], team: Str, range: Range?) -> Map<Cell, Occupant>
    fails Problem {
  proved require all_on(map, units)

  claim succeeds and every cell: Cell {
    result.get(cell)
      == if team_sees(map, units, team, cell, range) { Occupant.nobody } else { none }
  }

  var seen = Map<Cell, Occupant>(), region = List<Run>()
  for at, unit in units {
    invariant every cell: Cell {
      seen.get(cell)
        == if team_sees(map, units[..at], team, cell, range) { Occupant.nobody } else { none }
    }

    if unit.team != team { continue }
    move_region(edit region, map, unit.cell, range)
    look_around(edit seen, map, unit.cell, region, range, _ => {
      invariant every cell: Cell { seen.get(cell) is none | some(:nobody) }

      Occupant.nobody
    })
  }

  seen
}

// Says who stands in each of the cells that are seen.
fn mark_occupants(edit seen: Map<Cell, Occupant>, units: [Unit], team: Str) {
  proved require every cell: Cell { seen.get(cell) is none | some(:nobody) }

  claim every cell: Cell {
    seen.get(cell) == if (old seen).has(cell) { occupant_at(units, team, cell) } else { none }
  }

  for unit in units {
    if seen.get(unit.cell) is some(:nobody | :friend) {
      seen[unit.cell] = if unit.team == team { :friend } else { :enemy }
    }
  }
}

fn check_cells(map: Board, units: [Unit]) fails Problem {
  claim succeeds == all_on(map, units)

  for unit in units {
    if not map.has(unit.cell) { fail Problem.off_map(unit.cell) }
  }
}
