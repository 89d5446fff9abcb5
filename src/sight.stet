// Who can see whom.
//
// The rule for grazing: a line is clear if it would cross no wall or closed door when moved a hair
// to its left, or else a hair to its right. So a line may brush past the end of a wall or run along
// its face, but it can't pass between two walls that meet, or squeeze between two that it touches
// on opposite sides.
import ./board { Board, Problem }
import ./hex { Cell }
import ./ray { Ray }

// Is the line between the centers of two cells clear? Fails if either is off the map.
pub fn can_see(map: Board, viewer: Cell, target: Cell) -> Bool {
  if not map.has(viewer) { fail Problem.off_map(viewer) }
  if not map.has(target) { fail Problem.off_map(target) }
  Ray(viewer, target, :left).is_clear(map) or Ray(viewer, target, :right).is_clear(map)
}
