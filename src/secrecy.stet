// What a team is shown, and what's kept from it. None of this runs.
import ../board { Board }
import ./geometry { crosses_nothing, is_sealed, is_shut, progress }
import ../hex { Cell, Edge }
import ../hexsight { Range }
import ./laws { both_directions_agree }
import ./ray { Ray, arrives, goes_on, reaches, sets_out, way_out }
import ./rules {
  all_on, are_in_contact, enemies_in_sight, is_open, members_of, occupant_of, sees, team_sees,
}
import ../skirmish { Occupant, Unit, contacts, known_map, nearest_enemies, seen_by }

pub proof fn an_enemy_shows_just_when_in_contact(
  map: Board,
  units: [Unit],
  team: Str,
  enemy: Int,
  range: Range?,
) {
  require all_on(map, units) and 0 <= enemy < units.size and units[enemy].team != team

  claim (seen_by(map, units, team, range).get(units[enemy].cell) == :enemy)
    == any contact in contacts(map, units, range) {
      (contact.first == enemy and units[contact.second].team == team)
        or (contact.second == enemy and units[contact.first].team == team)
    }

  spec cell = units[enemy].cell
  prove every unit in units {
    sees(map, unit.cell, cell, range) == sees(map, cell, unit.cell, range)
  } by {
    both_directions_agree(map, unit.cell, cell, range)
  }
}

// Enemies may come, go and move as they like among the cells that the team doesn't see.
pub proof fn unseen_enemies_leave_no_trace(
  map: Board,
  units: [Unit],
  others: [Unit],
  team: Str,
  range: Range?,
) {
  require all_on(map, units) and all_on(map, others)
  require every unit in units + others {
    (units.has(unit) and others.has(unit))
      or (unit.team != team and not seen_by(map, units, team, range).has(unit.cell))
  }

  claim show_the_same(map, seen_by(map, units, team, range), map, seen_by(map, others, team, range))
}

// A sealed room that holds none of the team's units may have any walls, doors and enemies in it.
pub proof fn sealed_rooms_leave_no_trace(
  one: Board,
  units: [Unit],
  other: Board,
  others: [Unit],
  room: Set<Cell>,
  team: Str,
  range: Range?,
) {
  require is_sealed(one, room) and agree_outside(one, other, room)
  require all_on(one, units) and all_on(other, others)
  require every unit in units + others {
    if room.has(unit.cell) { unit.team != team } else { units.has(unit) and others.has(unit) }
  }

  claim show_the_same(
    one,
    seen_by(one, units, team, range),
    other,
    seen_by(other, others, team, range),
  )

  prove every a: Cell {
    every b: Cell {
      if one.has(a) and one.has(b) and not room.has(a) {
        is_open(one, a, b, 0, :anywhere) == is_open(other, a, b, 0, :anywhere)
          and not (room.has(b) and is_open(one, a, b, 0, :anywhere))
      }
    }
  } by {
    lines_keep_out(one, other, room, a, b)
  }

  prove every cell: Cell {
    team_sees(one, units, team, cell, range) == team_sees(other, others, team, cell, range)
  }

  prove every cell: Cell {
    if team_sees(one, units, team, cell, range) { not room.has(cell) }
  }

  prove every cell: Cell {
    occupant_of(one, units, team, cell, range) == occupant_of(other, others, team, cell, range)
  }
}

// Whoever is named is no teammate, and stands where one of the team's units can see it.
pub proof fn only_enemies_in_sight_are_named(map: Board, units: [Unit], team: Str, range: Range?) {
  require all_on(map, units)

  claim every nearest in nearest_enemies(map, units, team, seen_by(map, units, team, range)) {
    if nearest.threat is some(threat) {
      units.has(threat.enemy)
        and threat.enemy.team != nearest.unit.team
        and team_sees(map, units, team, threat.enemy.cell, range)
    }
  }
}

// Where two pictures show the same, as the laws above have them do, the same enemies are named
// below them. Only the team's units and those in its sight have to match, in their order too.
pub proof fn naming_gives_nothing_away(
  one: Board,
  units: [Unit],
  seen: Map<Cell, Occupant>,
  other: Board,
  others: [Unit],
  other_seen: Map<Cell, Occupant>,
  team: Str,
) {
  require all_on(one, units) and all_on(other, others)
  require every cell: Cell { seen.get(cell) == other_seen.get(cell) }
  require known_units(units, team, seen) == known_units(others, team, seen)

  claim nearest_enemies(one, units, team, seen) == nearest_enemies(other, others, team, other_seen)

  only_known_units_count(units, team, seen, seen)
  only_known_units_count(others, team, seen, other_seen)
}

pub spec fn known_units(units: [Unit], team: Str, seen: Map<Cell, Occupant>) -> [Unit] {
  units.filter(unit => unit.team == team or seen.has(unit.cell))
}

// A team's picture is drawn from just these: who stands in each cell, and the map that it knows.
pub spec fn show_the_same(
  one: Board,
  seen: Map<Cell, Occupant>,
  other: Board,
  other_seen: Map<Cell, Occupant>,
) -> Bool {
  (every cell: Cell { seen.get(cell) == other_seen.get(cell) }) and every edge: Edge {
    known_map(one, seen).barrier(edge) == known_map(other, other_seen).barrier(edge)
  }
}

// The maps are the same size, and differ only on edges between two cells of the room.
pub spec fn agree_outside(one: Board, other: Board, room: Set<Cell>) -> Bool {
  one.columns == other.columns and one.rows == other.rows and every edge: Edge {
    if one.has(edge.cell)
        and not (room.has(edge.cell) and room.has(edge.cell.neighbor(edge.side))) {
      one.barrier(edge) == other.barrier(edge)
    }
  }
}

proof fn only_known_units_count(
  units: [Unit],
  team: Str,
  seen: Map<Cell, Occupant>,
  same: Map<Cell, Occupant>,
) {
  require every cell: Cell { seen.get(cell) == same.get(cell) }

  spec known = known_units(units, team, seen)

  claim members_of(units, team) == members_of(known, team)
  claim enemies_in_sight(units, team, same) == enemies_in_sight(known, team, seen)

  if units.size > 0 {
    only_known_units_count(units[..units.size - 1], team, seen, same)
  }
}

proof fn lines_keep_out(one: Board, other: Board, room: Set<Cell>, a: Cell, b: Cell) {
  require is_sealed(one, room) and agree_outside(one, other, room)
  require one.has(a) and not room.has(a)

  claim is_open(one, a, b, 0, :anywhere) == is_open(other, a, b, 0, :anywhere)
  claim not (room.has(b) and is_open(one, a, b, 0, :anywhere))

  rays_keep_out(one, other, room, Ray { from: a, to: b, lane: 0, lean: :left })
  rays_keep_out(one, other, room, Ray { from: a, to: b, lane: 0, lean: :right })
}

proof fn rays_keep_out(one: Board, other: Board, room: Set<Cell>, ray: Ray) {
  require is_sealed(one, room) and agree_outside(one, other, room)
  require one.has(ray.from) and not room.has(ray.from)

  claim crosses_nothing(one, ray) == crosses_nothing(other, ray)
  claim not (room.has(ray.to) and crosses_nothing(one, ray))

  sets_out(one, ray)
  keeps_out(one, other, room, ray, ray.from)
}

// The ray has come as far as a cell outside the room on both maps. Its next edge is the same on
// both, and is shut if it leads into the room.
proof fn keeps_out(one: Board, other: Board, room: Set<Cell>, ray: Ray, cell: Cell) {
  require is_sealed(one, room) and agree_outside(one, other, room)
  require reaches(one, ray, cell) and reaches(other, ray, cell) and not room.has(cell)

  claim crosses_nothing(one, ray) == crosses_nothing(other, ray)
  claim not (room.has(ray.to) and crosses_nothing(one, ray))
  decreases progress(ray, ray.to) - progress(ray, cell)

  if cell == ray.to {
    arrives(one, ray)
  } else {
    side = way_out(ray, cell)
    next = cell.neighbor(side)
    goes_on(one, ray, cell, side, next)
    goes_on(other, ray, cell, side, next)
    prove is_shut(one, Edge { cell, side }) == is_shut(other, Edge { cell, side })
    if not is_shut(one, Edge { cell, side }) {
      prove not is_shut(one, Edge { cell: next, side: hex.opposite(side) })
      prove not room.has(next)
      keeps_out(one, other, room, ray, next)
    }
  }
}
