// What the answers have to be, in the words of README.md. None of this runs.
import ../board { Barrier, Board }
import ./geometry { gets_through, steps_between }
import ../hex { Cell, Edge }
import ./ray { Lane, Ray, Scope }
import ../hexsight { Cover, Range, Sight }
import ../skirmish { Contact, Occupant, Threat, Unit }

// The rule for grazing: a lane is open if a ray gets through a hair to one side of it or the other.
pub spec fn is_open(map: Board, from: Cell, to: Cell, lane: Lane, scope: Scope) -> Bool {
  gets_through(map, Ray { from, to, lane, lean: :left }, scope)
    or gets_through(map, Ray { from, to, lane, lean: :right }, scope)
}

// How many of the lanes that are at most `offset` from the center one are blocked.
pub spec fn blocked_within(map: Board, from: Cell, to: Cell, offset: Int, scope: Scope) -> Int {
  require 0 <= offset <= 3

  claim 0 <= result <= 2 * offset

  if offset == 0 { return 0 }
  on_left = if is_open(map, from, to, -offset, scope) { 0 } else { 1 }
  on_right = if is_open(map, from, to, offset, scope) { 0 } else { 1 }
  on_left + on_right + blocked_within(map, from, to, offset - 1, scope)
}

pub spec fn is_in_range(viewer: Cell, target: Cell, range: Range?) -> Bool {
  if range is some(limit) { steps_between(viewer, target) <= limit } else { true }
}

// What `can_see` has to answer.
pub spec fn sees(map: Board, viewer: Cell, target: Cell, range: Range?) -> Bool {
  is_in_range(viewer, target, range) and is_open(map, viewer, target, 0, :anywhere)
}

// What `look` has to answer.
pub spec fn sight_of(map: Board, viewer: Cell, target: Cell, range: Range?) -> Sight {
  if not sees(map, viewer, target, range) { return :hidden }
  :visible(grade_of(blocked_within(map, viewer, target, 3, :anywhere)))
}

pub spec fn grade_of(blocked: Int) -> Cover {
  match blocked {
    0 => :exposed
    1 | 2 => :light
    3 | 4 => :medium
    else => :heavy
  }
}

// What `view` has to hold for a cell.
pub spec fn cover_of(map: Board, viewer: Cell, cell: Cell, range: Range?) -> Cover? {
  if map.has(cell) and sight_of(map, viewer, cell, range) is :visible(cover) { cover } else { none }
}

// What `shelter` has to answer. The rays start at the target, since it's the walls near that which
// count.
pub spec fn shelter_of(map: Board, viewer: Cell, target: Cell, range: Range?) -> Cover? {
  if not sees(map, viewer, target, range) { return none }
  grade_of(blocked_within(map, target, viewer, 3, :nearby))
}

pub spec fn all_on(map: Board, units: [Unit]) -> Bool {
  every unit in units { map.has(unit.cell) }
}

pub spec fn are_in_contact(map: Board, one: Unit, other: Unit, range: Range?) -> Bool {
  one.team != other.team
    and sees(map, one.cell, other.cell, range)
    and sees(map, other.cell, one.cell, range)
}

// What each item of `contacts` has to be.
pub spec fn describes(contact: Contact, map: Board, units: [Unit], range: Range?) -> Bool {
  if not (0 <= contact.first < contact.second < units.size) { return false }
  one = units[contact.first]
  other = units[contact.second]
  are_in_contact(map, one, other, range)
    and shelter_of(map, other.cell, one.cell, range) == contact.first_shelter
    and shelter_of(map, one.cell, other.cell, range) == contact.second_shelter
    and steps_between(one.cell, other.cell) == contact.distance
}

pub spec fn comes_before(contact: Contact, first: Int, second: Int) -> Bool {
  contact.first < first or (contact.first == first and contact.second < second)
}

// So no pair is listed twice, either.
pub spec fn are_in_order(contacts: [Contact]) -> Bool {
  every at in 1..contacts.size {
    comes_before(contacts[at - 1], contacts[at].first, contacts[at].second)
  }
}

pub spec fn team_sees(map: Board, units: [Unit], team: Str, cell: Cell, range: Range?) -> Bool {
  map.has(cell) and any unit in units { unit.team == team and sees(map, unit.cell, cell, range) }
}

pub spec fn occupant_at(units: [Unit], team: Str, cell: Cell) -> Occupant {
  if any unit in units { unit.cell == cell and unit.team != team } { return :enemy }
  if any unit in units { unit.cell == cell and unit.team == team } { :friend } else { :nobody }
}

// What `seen_by` has to hold for a cell.
pub spec fn occupant_of(
  map: Board,
  units: [Unit],
  team: Str,
  cell: Cell,
  range: Range?,
) -> Occupant? {
  if team_sees(map, units, team, cell, range) { occupant_at(units, team, cell) } else { none }
}

// What `known_map` has to have on an edge.
pub spec fn known_barrier(map: Board, seen: Map<Cell, Occupant>, edge: Edge) -> Barrier {
  if not map.is_inner(edge) or seen.has(edge.cell) or seen.has(edge.cell.neighbor(edge.side)) {
    map.barrier(edge)
  } else {
    :nothing
  }
}

pub spec fn members_of(units: [Unit], team: Str) -> [Unit] {
  units.filter(unit => unit.team == team)
}

pub spec fn enemies_in_sight(units: [Unit], team: Str, seen: Map<Cell, Occupant>) -> [Unit] {
  units.filter(unit => unit.team != team and seen.has(unit.cell))
}

// What `nearest_enemies` has to say of a unit in this cell: no enemy is nearer than the one that's
// named, and none that's earlier is as near.
pub spec fn is_nearest(threat: Threat?, cell: Cell, enemies: [Unit]) -> Bool {
  named = threat else return enemies.is_empty()
  named.distance == steps_between(cell, named.enemy.cell)
    and (every enemy in enemies { steps_between(cell, enemy.cell) >= named.distance })
    and any at in 0..enemies.size {
      enemies[at] == named.enemy
        and every earlier in 0..at { steps_between(cell, enemies[earlier].cell) > named.distance }
    }
}
