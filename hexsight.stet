// Who can see whom, and with how much cover.
//
// The rule for grazing: a line is clear if it would cross no wall or closed door when moved a hair
// to its left, or else a hair to its right. So a line may brush past the end of a wall or run along
// its face, but it can't pass between two walls that meet, or squeeze between two that it touches
// on opposite sides.
pub module

import ./board { Board, Problem }
import ./hex { Cell }
import ./src/ray { Lane, Ray, Scope }
import ./src/region { Run, covers, holds, region_of }
import ./src/rules { blocked_within, cover_of, is_open, sees, shelter_of, sight_of }

pub type Cover = exposed | light | medium | heavy
pub type Sight = hidden | visible(Cover)

// The greatest distance at which a cell can be seen. A call that's given none sees without limit.
pub type Range = Int where it >= 0

// Are two cells in range, with a clear line between their centers? Fails if either is off the map.
pub fn can_see(map: Board, viewer: Cell, target: Cell, range: Range? = none) -> Bool fails Problem {
  claim succeeds == (map.has(viewer) and map.has(target))
  claim if succeeds { result == sees(map, viewer, target, range) }
  claim never panics
  claim terminates

  if not map.has(viewer) { fail Problem.off_map(viewer) }
  if not map.has(target) { fail Problem.off_map(target) }
  if range is some(limit) and viewer.distance(target) > limit { return false }
  is_clear(map, viewer, target, 0, :anywhere)
}

// Says whether the target is visible, and if so how much cover it has. Fails if either cell is off
// the map.
pub fn look(map: Board, viewer: Cell, target: Cell, range: Range? = none) -> Sight fails Problem {
  claim succeeds == (map.has(viewer) and map.has(target))
  claim if succeeds { result == sight_of(map, viewer, target, range) }
  claim never panics
  claim terminates

  if not can_see(map, viewer, target, range) { return :hidden }
  :visible(grade(blocked_flanks(map, viewer, target, :anywhere)))
}

// The cover that the target would have from the viewer if only the walls and closed doors on its
// own cell and the six around it counted, or none if it's hidden. Unlike cover, it may differ the
// other way round. Fails if either cell is off the map.
pub fn shelter(map: Board, viewer: Cell, target: Cell, range: Range? = none) -> Cover?
    fails Problem {
  claim succeeds == (map.has(viewer) and map.has(target))
  claim if succeeds { result == shelter_of(map, viewer, target, range) }
  claim never panics
  claim terminates

  if not can_see(map, viewer, target, range) { return none }

  // The walls that are nearby are those around a ray's first cell, so the rays start at the target.
  // The lanes are the same from either end.
  grade(blocked_flanks(map, from: target, to: viewer, scope: :nearby))
}

// Every cell that's visible from this one, itself included, row by row, with the cover that it has.
// With a range, the size of the map adds no work. Fails if the viewer is off the map.
pub fn view(map: Board, viewer: Cell, range: Range? = none) -> Map<Cell, Cover> fails Problem {
  claim succeeds == map.has(viewer)
  claim if succeeds {
    every cell: Cell { result.get(cell) == cover_of(map, viewer, cell, range) }
  }

  claim never panics
  claim terminates

  if not map.has(viewer) { fail Problem.off_map(viewer) }
  region = region_of(map, viewer, range)
  var seen = Map<Cell, Cover>()
  look_around(edit seen, map, viewer, region, range, target => {
    invariant every cell: Cell {
      if seen.has(cell) { seen.get(cell) == cover_of(map, viewer, cell, range) }
    }

    grade(blocked_flanks(map, viewer, target, :anywhere))
  })

  seen
}

// Adds the cells that the viewer sees, in the region's order, each with what `describe` says of it.
// No line is followed to a cell that's seen already.
internal inline fn look_around<T: Plain + Equal>(
  edit seen: Map<Cell, T>,
  map: Board,
  viewer: Cell,
  region: [Run],
  range: Range?,
  describe: fn(Cell) -> T,
) fails Problem {
  proved require map.has(viewer) and covers(region, map, viewer, range)

  claim succeeds
  claim every cell: Cell {
    if (old seen).has(cell) {
      seen.get(cell) == (old seen).get(cell)
    } else {
      seen.has(cell) == (map.has(cell) and sees(map, viewer, cell, range))
    }
  }

  for at, run in region {
    for column in run.left..run.right {
      invariant every cell: Cell {
        is_done = holds(region[..at], cell) or (run.has(cell) and cell.column < column)
        if (old seen).has(cell) {
          seen.get(cell) == (old seen).get(cell)
        } else {
          seen.has(cell) == (is_done and sees(map, viewer, cell, range))
        }
      }

      target = Cell(column, run.row)
      if not seen.has(target) and can_see(map, viewer, target, range) {
        seen[target] = describe(target)
      }
    }
  }
}

table grade(blocked: Int) -> Cover {
  0     => :exposed
  1..=2 => :light
  3..=4 => :medium
  else  => :heavy
}

// Three lanes flank the center on each side. Together they span a figure half as wide as a cell.
inline fn blocked_flanks(map: Board, from: Cell, to: Cell, scope: Scope) -> Int {
  proved require map.has(from) and map.has(to)

  claim result == blocked_within(map, from, to, 3, scope)
  claim never panics
  claim terminates

  var blocked = 0
  for offset in 1..4 {
    if not is_clear(map, from, to, -offset, scope) { blocked += 1 }
    if not is_clear(map, from, to, offset, scope) { blocked += 1 }
  }

  blocked
}

inline fn is_clear(map: Board, from: Cell, to: Cell, lane: Lane, scope: Scope) -> Bool {
  proved require map.has(from) and map.has(to)

  claim result == is_open(map, from, to, lane, scope)
  claim never panics
  claim terminates

  Ray { from, to, lane, lean: :left }.is_clear(map, scope)
    or Ray { from, to, lane, lean: :right }.is_clear(map, scope)
}
