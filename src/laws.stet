// What a player relies on, stated about the library's own calls.
import ../board { Board }
import ./geometry {
  course, crosses, crosses_nothing, is_nearby, is_right_of, is_sealed, is_shut, progress, reach,
}
import ../hex { Cell, Edge, Point }
import ./ray { Lane, Ray }
import ./rules { blocked_within, is_open }
import ../hexsight { Range, Sight, can_see, look, shelter }

pub proof fn both_directions_agree(map: Board, a: Cell, b: Cell, range: Range?) {
  require map.has(a) and map.has(b)

  claim can_see(map, a, b, range) == can_see(map, b, a, range)
  claim look(map, a, b, range) == look(map, b, a, range)
  claim a.distance(b) == b.distance(a)

  lanes_run_both_ways(map, a, b, 0)
  flanks_agree(map, a, b, 3)
}

pub proof fn sealed_rooms_are_private(map: Board, room: Set<Cell>, inside: Cell, outside: Cell) {
  require map.has(inside) and map.has(outside)
  require is_sealed(map, room) and room.has(inside) and not room.has(outside)

  claim not can_see(map, inside, outside) and look(map, inside, outside) == :hidden
  claim not can_see(map, outside, inside) and look(map, outside, inside) == :hidden
}

// Building a wall or closing a door never reveals a cell, and never takes cover away.
pub proof fn shutting_never_exposes(before: Board, after: Board, a: Cell, b: Cell) {
  require shuts_as_much(before, after) and before.has(a) and before.has(b)

  claim protection(look(before, a, b)) <= protection(look(after, a, b))

  flanks_stay_blocked(before, after, a, b, 3)
}

// All that matters is which edges are shut, so a closed door is a wall and an open one is nothing.
pub proof fn doors_are_walls_or_nothing(one: Board, other: Board, a: Cell, b: Cell) {
  require shuts_as_much(one, other) and shuts_as_much(other, one) and one.has(a) and one.has(b)

  claim look(one, a, b) == look(other, a, b)

  // Neither map gives less protection than the other.
  shutting_never_exposes(one, other, a, b)
  shutting_never_exposes(other, one, a, b)
}

// A cell has a grade of shelter just when it's visible, and never a higher one than its cover.
pub proof fn shelter_is_never_more_than_cover(map: Board, a: Cell, b: Cell, range: Range?) {
  require map.has(a) and map.has(b)

  claim (shelter(map, a, b, range) is none) == (look(map, a, b, range) is :hidden)
  claim if shelter(map, a, b, range) is some(grade) {
    protection(:visible(grade)) <= protection(look(map, a, b, range))
  }

  flanks_agree(map, a, b, 3)
}

// No wall or door that's farther from a cell changes its shelter, unless it hides the cell.
pub proof fn only_nearby_walls_shelter(one: Board, other: Board, a: Cell, b: Cell) {
  require agree_around(one, other, b) and one.has(a) and one.has(b)
  require can_see(one, a, b) and can_see(other, a, b)

  claim shelter(one, a, b) == shelter(other, a, b)

  nearby_flanks_agree(one, other, b, a, 3)
}

// The maps are the same size, and have the same edges shut on this cell and the six around it.
pub spec fn agree_around(one: Board, other: Board, cell: Cell) -> Bool {
  one.columns == other.columns and one.rows == other.rows and every edge: Edge {
    if is_nearby(cell, edge) { is_shut(one, edge) == is_shut(other, edge) }
  }
}

// The maps are the same size, and each edge that's shut on the first is shut on the second.
pub spec fn shuts_as_much(before: Board, after: Board) -> Bool {
  before.columns == after.columns and before.rows == after.rows and every edge: Edge {
    if is_shut(before, edge) { is_shut(after, edge) }
  }
}

pub spec fn protection(answer: Sight) -> Int {
  match answer {
    :visible(:exposed) => 0
    :visible(:light) => 1
    :visible(:medium) => 2
    :visible(:heavy) => 3
    :hidden => 4
  }
}

// The same ray, followed from its other end. What was on its left is now on its right.
spec fn reversed(ray: Ray) -> Ray {
  Ray {
    from: ray.to,
    to: ray.from,
    lane: -ray.lane,
    lean: if ray.lean is :left { :right } else { :left },
  }
}

proof fn reversing_swaps_sides(ray: Ray, cell: Cell, point: Point) {
  claim is_right_of(reversed(ray), cell, point) != is_right_of(ray, cell, point)

  prove reach(course(reversed(ray))) == reach(course(ray))
}

proof fn reversing_keeps_crossings(ray: Ray, edge: Edge) {
  claim crosses(reversed(ray), edge) == crosses(ray, edge)

  reversing_swaps_sides(ray, edge.cell, hex.corner(edge.side))
  prove progress(reversed(ray), edge.cell) == progress(ray, ray.to) - progress(ray, edge.cell)
  prove progress(reversed(ray), ray.from) == progress(ray, ray.to)
}

proof fn rays_run_both_ways(map: Board, ray: Ray) {
  claim crosses_nothing(map, reversed(ray)) == crosses_nothing(map, ray)

  prove every edge: Edge { crosses(reversed(ray), edge) == crosses(ray, edge) } by {
    reversing_keeps_crossings(ray, edge)
  }
}

proof fn lanes_run_both_ways(map: Board, a: Cell, b: Cell, lane: Lane) {
  claim is_open(map, a, b, lane, :anywhere) == is_open(map, b, a, -lane, :anywhere)

  rays_run_both_ways(map, Ray { from: a, to: b, lane, lean: :left })
  rays_run_both_ways(map, Ray { from: a, to: b, lane, lean: :right })
}

proof fn flanks_agree(map: Board, a: Cell, b: Cell, offset: Int) {
  require 0 <= offset <= 3

  claim blocked_within(map, a, b, offset, :anywhere) == blocked_within(map, b, a, offset, :anywhere)

  // The two lanes at this offset trade places.
  lanes_run_both_ways(map, a, b, offset)
  lanes_run_both_ways(map, a, b, -offset)
  if offset > 0 { flanks_agree(map, a, b, offset - 1) }
}

proof fn lanes_stay_blocked(before: Board, after: Board, a: Cell, b: Cell, lane: Lane) {
  require shuts_as_much(before, after)

  claim if is_open(after, a, b, lane, :anywhere) { is_open(before, a, b, lane, :anywhere) }
}

proof fn flanks_stay_blocked(before: Board, after: Board, a: Cell, b: Cell, offset: Int) {
  require shuts_as_much(before, after) and 0 <= offset <= 3

  claim blocked_within(before, a, b, offset, :anywhere)
    <= blocked_within(after, a, b, offset, :anywhere)

  lanes_stay_blocked(before, after, a, b, offset)
  if offset > 0 { flanks_stay_blocked(before, after, a, b, offset - 1) }
}

proof fn nearby_flanks_agree(one: Board, other: Board, a: Cell, b: Cell, offset: Int) {
  require agree_around(one, other, a) and 0 <= offset <= 3

  claim blocked_within(one, a, b, offset, :nearby) == blocked_within(other, a, b, offset, :nearby)

  prove every lane: Lane {
    is_open(one, a, b, lane, :nearby) == is_open(other, a, b, lane, :nearby)
  }

  if offset > 0 { nearby_flanks_agree(one, other, a, b, offset - 1) }
}
