// Who can see whom, and with how much cover.
//
// The rule for grazing: a line is clear if it would cross no wall or closed door when moved a hair
// to its left, or else a hair to its right. So a line may brush past the end of a wall or run along
// its face, but it can't pass between two walls that meet, or squeeze between two that it touches
// on opposite sides.
import ./board { Board, Problem }
import ./hex { Cell }
import ./ray { Lane, Ray }

pub type Cover = exposed | light | medium | heavy
pub type Sight = hidden | visible(Cover)

// The lines beside the one between the centers. Together they span a figure half as wide as a cell.
const flanks: [Lane; 6] = [-3, -2, -1, 1, 2, 3]

// Is the line between the centers of two cells clear? Fails if either is off the map.
pub fn can_see(map: Board, viewer: Cell, target: Cell) -> Bool {
  if not map.has(viewer) { fail Problem.off_map(viewer) }
  if not map.has(target) { fail Problem.off_map(target) }
  is_clear(map, viewer, target, 0)
}

// Says whether the target is visible, and if so how much cover it has. Fails if either cell is off
// the map.
pub fn look(map: Board, viewer: Cell, target: Cell) -> Sight {
  if not can_see(map, viewer, target) { return :hidden }
  :visible(grade(flanks.count(lane => not is_clear(map, viewer, target, lane))))
}

// Every cell that's visible from this one, itself included, row by row, with the cover that it has.
// Fails if the viewer is off the map.
pub fn view(map: Board, viewer: Cell) -> Map<Cell, Cover> {
  var seen = Map<Cell, Cover>()
  for row in 0..map.rows {
    for column in 0..map.columns {
      target = Cell(column, row)
      if look(map, viewer, target) is :visible(cover) { seen[target] = cover }
    }
  }

  seen
}

table grade(blocked_flanks: Int) -> Cover {
  0     => :exposed
  1..=2 => :light
  3..=4 => :medium
  else  => :heavy
}

fn is_clear(map: Board, from: Cell, to: Cell, lane: Lane) -> Bool {
  Ray { from, to, lane, lean: :left }.is_clear(map)
    or Ray { from, to, lane, lean: :right }.is_clear(map)
}
