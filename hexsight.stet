// Who can see whom, and with how much cover.
//
// The rule for grazing: a line is clear if it would cross no wall or closed door when moved a hair
// to its left, or else a hair to its right. So a line may brush past the end of a wall or run along
// its face, but it can't pass between two walls that meet, or squeeze between two that it touches
// on opposite sides.
pub module

import ./board { Board, Problem }
import ./hex { Cell }
import ./src/ray { Lane, Ray }
import ./src/rules { blocked_within, cover_of, is_open, sight_of }

pub type Cover = exposed | light | medium | heavy
pub type Sight = hidden | visible(Cover)

// Is the line between the centers of two cells clear? Fails if either is off the map.
pub fn can_see(map: Board, viewer: Cell, target: Cell) -> Bool fails Problem {
  claim succeeds == (map.has(viewer) and map.has(target))
  claim if succeeds { result == is_open(map, viewer, target, 0) }
  claim never panics
  claim terminates

  if not map.has(viewer) { fail Problem.off_map(viewer) }
  if not map.has(target) { fail Problem.off_map(target) }
  is_clear(map, viewer, target, 0)
}

// Says whether the target is visible, and if so how much cover it has. Fails if either cell is off
// the map.
pub fn look(map: Board, viewer: Cell, target: Cell) -> Sight fails Problem {
  claim succeeds == (map.has(viewer) and map.has(target))
  claim if succeeds { result == sight_of(map, viewer, target) }
  claim never panics
  claim terminates

  if not can_see(map, viewer, target) { return :hidden }

  // Three lanes flank the center on each side. Together they span a figure half as wide as a cell.
  var blocked = 0
  for distance in 1..4 {
    invariant blocked == blocked_within(map, viewer, target, distance - 1)

    if not is_clear(map, viewer, target, -distance) { blocked += 1 }
    if not is_clear(map, viewer, target, distance) { blocked += 1 }
  }

  :visible(grade(blocked))
}

// Every cell that's visible from this one, itself included, row by row, with the cover that it has.
// Fails if the viewer is off the map.
pub fn view(map: Board, viewer: Cell) -> Map<Cell, Cover> fails Problem {
  claim succeeds == map.has(viewer)
  claim if succeeds {
    every cell: Cell { result.get(cell) == cover_of(map, viewer, cell) }
  }

  claim never panics
  claim terminates

  var seen = Map<Cell, Cover>()
  for row in 0..map.rows {
    for column in 0..map.columns {
      invariant (row == 0 and column == 0) or map.has(viewer)
      invariant every cell: Cell {
        seen.get(cell)
          == if cell.row < row or (cell.row == row and cell.column < column) {
            cover_of(map, viewer, cell)
          } else {
            none
          }
      }

      target = Cell(column, row)
      if look(map, viewer, target) is :visible(cover) { seen[target] = cover }
    }
  }

  seen
}

table grade(blocked_flanks: Int) -> Cover {
  0     => :exposed
  1..=2 => :light
  3..=4 => :medium
  else  => :heavy
}

fn is_clear(map: Board, from: Cell, to: Cell, lane: Lane) -> Bool {
  proved require map.has(from) and map.has(to)

  claim result == is_open(map, from, to, lane)
  claim never panics
  claim terminates

  Ray { from, to, lane, lean: :left }.is_clear(map)
    or Ray { from, to, lane, lean: :right }.is_clear(map)
}
