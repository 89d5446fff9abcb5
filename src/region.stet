// The cells that are worth following a line to, which include all that a viewer sees. With no
// range, they're those that walls and closed doors don't seal off from it. With a range, they're
// those of its window, and the sealed ones are left out only where that's quicker than looking at
// them.
//
// They're found by a flood fill. It keeps runs of cells, since a set of single cells would cost
// more on open ground than a team takes to look at them.
part proofs/fill

import ../board { Board, max_extent }
import ./geometry {
  course, crosses, crosses_nothing, is_shut, open_edges_join, progress, share_every_room,
  steps_between, way,
}
import ../hex { Cell, Edge, Side, step }
import ../hexsight { Range }
import ./proofs/bounds { meets_both_cells, stays_in_bounds }
import ./ray { Lean, Ray, goes_on, reaches, sets_out, way_out }
import ./rules { is_in_range, sees }
import ./window { Window }

// The cells of one row from `left`, up to but not including `right`.
pub data Run { row: Int, left: Int, right: Int }

pub fn Run.has(self, cell: Cell) -> Bool { cell.row == @row and @left <= cell.column < @right }

// A run is measured again from each run that opens into it, so long ones are cut into pieces.
const longest_run = 256

// On cluttered ground, a fill costs more than looking at all that's in range. So with a range, it
// may find only one run for this many cells of the window, and past that the whole window is used.
const cells_per_run = 128

// Sides that lead to the same row are together, so that `spread` can skip more edges.
const sides: [Side; 6] = [:e, :w, :nw, :ne, :sw, :se]

// The runs to look at from a cell, in reading order.
pub fn region_of(map: Board, viewer: Cell, range: Range?) -> List<Run> {
  proved require map.has(viewer)

  claim covers(result, map, viewer, range)
  claim can_be_shared(result, map, range)

  // No time is spent on a cell that's sealed off from the viewer.
  claim if range is none {
    every cell: Cell {
      if holds(result, cell) { share_every_room(map, viewer, cell) }
    }
  }

  claim never panics
  claim terminates

  window = Window(map, viewer, range)
  limit = if range is none { none } else { window.size() / cells_per_run }
  found = fill(map, window, viewer, limit) else return rows_of(window)
  runs = found.keys().sorted_by(run => (run.row, run.left))
  prove every cell: Cell { holds(runs, cell) == holds(found.keys(), cell) }
  prove every cell: Cell {
    if holds(runs, cell) and window.surrounds(map, cell, range) { covers(runs, map, cell, range) }
  } by {
    sight_stays_inside(found.keys(), map, window, cell, range)
  }

  runs
}

// Replaces one viewer's region with another's. With no range, a region is a whole room, so it's
// kept if the new viewer stands in it.
pub fn move_region(edit region: List<Run>, map: Board, viewer: Cell, range: Range?) {
  proved require map.has(viewer) and can_be_shared(region, map, range)

  claim covers(region, map, viewer, range) and can_be_shared(region, map, range)
  claim never panics
  claim terminates

  if range is none and region.any(run => run.has(viewer)) { return }
  region = region_of(map, viewer, range)
}

fn rows_of(window: Window) -> List<Run> {
  claim every cell: Cell { holds(result, cell) == window.has(cell) }

  var runs = List<Run>()
  for row in window.top..window.bottom {
    runs.push(Run { row, left: window.left, right: window.right })
  }

  runs
}

// The runs that can be reached from a cell inside the window, or none if they're more than `limit`.
fn fill(map: Board, window: Window, start: Cell, limit: Int?) -> Set<Run>? {
  proved require window.is_on(map) and window.has(start)

  claim if result is some(runs) {
    holds(runs.keys(), start)
      and is_closed(runs.keys(), map, window)
      and every run in runs { is_reached(run, map, window, start) }
  } else {
    limit is not none
  }

  claim never panics
  claim terminates

  // Even the first run would be too many. Short ranges end here, so they don't pay for finding it.
  if limit == 0 { return none }

  var found = Set<Run>(), done = 0
  found.add(run_at(map, window, start))
  while done < found.size {
    invariant holds(found.keys(), start)
    invariant every run in found { is_reached(run, map, window, start) }
    invariant are_settled(found, map, window, done)

    // No run is found twice, and a window has only so many.
    decreases Int.max_value() - done

    if limit is some(most) and found.size > most { return none }
    run = found.key_at(done)
    var last = copy run
    spec before = found
    for turn, side in sides {
      invariant extends(found, before) and found.has(last)
      invariant every other in found { is_reached(other, map, window, start) }
      invariant every at in 0..turn { leads_only_into(found.keys(), map, window, run, sides[at]) }

      spread(edit found, edit last, map, window, run, side)
    }

    proof settles_one_more(found, before, map, window, done)
    done += 1
  }

  found
}

// Adds each run that this one opens into on one side. `last` is the run that was met most recently,
// and the edges that lead into that are skipped.
fn spread(edit found: Set<Run>, edit last: Run, map: Board, window: Window, run: Run, side: Side) {
  proved require window.is_on(map) and lies_in(run, window)
  proved require found.has(last) and lies_in(last, window)

  claim extends(found, old found) and found.has(last)
  claim leads_only_into(found.keys(), map, window, run, side)
  claim every other in found { (old found).has(other) or follows(other, map, window, run) }
  claim never panics
  claim terminates

  var column = run.left
  while column < run.right {
    invariant run.left <= column and lies_in(last, window)
    invariant extends(found, old found) and found.has(last)
    invariant leads_only_into(
      found.keys(),
      map,
      window,
      Run { ..run, right: min(column, run.right) },
      side,
    )
    invariant every other in found { (old found).has(other) or follows(other, map, window, run) }

    cell = Cell(column, run.row)
    next = cell.neighbor(side)
    if not last.has(next) and window.has(next) and not map.barrier(cell.edge(side)).blocks_sight {
      proof open_edges_join(map, cell, side)
      last = run_at(map, window, next)
      found.add(last)
    }

    column += if last.has(next) { last.right - next.column } else { 1 }
  }
}

// A cell and those beside it, as far as the edges between them are open. Each of those cells gives
// the same run, so runs never overlap.
fn run_at(map: Board, window: Window, cell: Cell) -> Run {
  proved require window.is_on(map) and window.has(cell)

  claim result.has(cell) and is_reached(result, map, window, cell)
  claim never panics
  claim terminates

  start = cell.column - (cell.column - window.left) % longest_run
  end = min(start + longest_run, window.right)
  var run = Run { row: cell.row, left: cell.column, right: cell.column + 1 }

  // It grows only across open edges, so it stays in every sealed room that the cell is in.
  while run.left > start and map.opens_east(Cell(run.left - 1, run.row)) {
    proof open_edges_join(map, Cell(run.left - 1, run.row), :e)
    run.left -= 1
  }

  while run.right < end and map.opens_east(Cell(run.right - 1, run.row)) {
    // The same goes for its east end.
    proof open_edges_join(map, Cell(run.right - 1, run.row), :e)
    run.right += 1
  }

  run
}
