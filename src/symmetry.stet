// Turning or mirroring a map changes no answer, so the rule for grazing favors no direction. None
// of this runs.
part proofs/turning

import ../board { Board }
import ./geometry {
  Vector, across, along, course, crosses, gets_through, is_right_of, is_shut, progress, reach,
  steps_between, steps_over, way,
}
import ../hex { Cell, Edge, Point, Side, clockwise, corner, counterclockwise, opposite, step }
import ./laws { both_directions_agree }
import ./ray { Lane, Ray, Scope, arrives, gets_away, goes_on, reaches, sets_out, way_out }
import ./rules { blocked_within, is_open }
import ../hexsight { Range, can_see, look, shelter }

// One of the twelve ways to lay a hexagon on itself. `east` is where its east side ends up.
pub data Symmetry { east: Side, is_mirrored: Bool }

// Where each side ends up. They follow on from `east`, the other way round in a mirror.
pub spec fn turned(symmetry: Symmetry, side: Side) -> Side {
  east = symmetry.east
  after = if symmetry.is_mirrored { counterclockwise(east) } else { clockwise(east) }
  before = if symmetry.is_mirrored { clockwise(east) } else { counterclockwise(east) }
  match side {
    :e => east
    :se => after
    :sw => opposite(before)
    :w => opposite(east)
    :nw => opposite(after)
    :ne => before
  }
}

pub spec fn vector(point: Point) -> Vector { Vector { x: point.x, y: point.y } }

// `to` lies as far along and across the new east as `from` does along and across the old one.
pub spec fn carries(symmetry: Symmetry, from: Vector, to: Vector) -> Bool {
  old_east = vector(step(:e))
  new_east = vector(step(symmetry.east))
  aside = across(old_east, from.x, from.y)
  along(new_east, to.x, to.y) == along(old_east, from.x, from.y)
    and across(new_east, to.x, to.y) == if symmetry.is_mirrored { -aside } else { aside }
}

// Lay `one` on `other`, turned or mirrored, with `pin` on `other_pin`. Wherever two cells then
// coincide, they have the same sides shut. So `other` may be a larger map that holds a copy of
// `one`, with walls where its rim was.
pub spec fn coincide(
  one: Board,
  pin: Cell,
  other: Board,
  other_pin: Cell,
  symmetry: Symmetry,
) -> Bool {
  every cell: Cell {
    every image: Cell {
      every side: Side {
        if one.has(cell)
            and other.has(image)
            and carries(symmetry, way(pin, cell), way(other_pin, image)) {
          is_shut(one, Edge { cell, side })
            == is_shut(other, Edge { cell: image, side: turned(symmetry, side) })
        }
      }
    }
  }
}

pub proof fn turning_changes_no_answer(
  one: Board,
  a: Cell,
  b: Cell,
  other: Board,
  new_a: Cell,
  new_b: Cell,
  symmetry: Symmetry,
  range: Range?,
) {
  require one.has(a) and one.has(b) and other.has(new_a) and other.has(new_b)
  require coincide(one, a, other, new_a, symmetry)
  require carries(symmetry, way(a, b), way(new_a, new_b))

  claim a.distance(b) == new_a.distance(new_b)
  claim can_see(one, a, b, range) == can_see(other, new_a, new_b, range)
  claim look(one, a, b, range) == look(other, new_a, new_b, range)
  claim shelter(one, b, a, range) == shelter(other, new_b, new_a, range)

  keeps_steps(symmetry, way(a, b), way(new_a, new_b))
  both_directions_agree(one, a, b, range)
  both_directions_agree(other, new_a, new_b, range)
  lanes_turn(one, a, b, other, new_a, new_b, symmetry, 0, :anywhere)
  flanks_turn(one, a, b, other, new_a, new_b, symmetry, 3, :anywhere)
  flanks_turn(one, a, b, other, new_a, new_b, symmetry, 3, :nearby)
}

// `carries` is what it's meant to be, so the law above applies to every turned or mirrored map: it
// pairs the two pins, and a step across any side with a step across the turned one.
pub proof fn neighbors_stay_neighbors(symmetry: Symmetry, from: Vector, to: Vector, side: Side) {
  require carries(symmetry, from, to)

  claim carries(symmetry, Vector { x: 0, y: 0 }, Vector { x: 0, y: 0 })
  claim carries(symmetry, plus(from, step(side)), plus(to, step(turned(symmetry, side))))
}

// It pairs nothing else, or `coincide` would ask more of two maps than that one is a copy.
pub proof fn pairs_are_unique(symmetry: Symmetry, from: Vector, to: Vector, other: Vector) {
  require carries(symmetry, from, to)

  claim carries(symmetry, from, other) == (other == to)
  claim carries(symmetry, other, to) == (other == from)
}

pub spec fn plus(start: Vector, point: Point) -> Vector {
  Vector { x: start.x + point.x, y: start.y + point.y }
}
