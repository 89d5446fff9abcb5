// What distance and range mean. None of this runs.
import ../board { Board }
import ./geometry { steps_between }
import ../hex { Cell, Side }
import ../hexsight { Range, can_see, look, shelter, view }

// Together these say that no walk is shorter than the distance, and that some walk is as short.
pub proof fn distance_is_the_fewest_steps(map: Board, from: Cell, to: Cell) {
  require map.has(from) and map.has(to)

  claim from.distance(to) >= 0 and (from.distance(to) == 0) == (from == to)
  claim every side: Side { from.neighbor(side).distance(to) >= from.distance(to) - 1 }
  claim from == to or any side: Side {
    map.has(from.neighbor(side)) and from.neighbor(side).distance(to) == from.distance(to) - 1
  }

  side = homeward(from, to)
  prove from == to or steps_between(from.neighbor(side), to) == steps_between(from, to) - 1
}

pub proof fn range_hides_only_what_is_farther(map: Board, a: Cell, b: Cell, range: Range) {
  require map.has(a) and map.has(b)

  spec is_near = a.distance(b) <= range

  claim can_see(map, a, b, range) == (is_near and can_see(map, a, b))
  claim look(map, a, b, range) == if is_near { look(map, a, b) } else { :hidden }
  claim shelter(map, a, b, range) == if is_near { shelter(map, a, b) } else { none }
  claim view(map, a, range).get(b) == if is_near { view(map, a).get(b) } else { none }
}

// A step that leads nearer, and stays within the rows and columns that the two cells span.
spec fn homeward(from: Cell, to: Cell) -> Side {
  if to.row == from.row {
    return if to.column > from.column { :e } else { :w }
  }

  is_east = to.column >= from.column + from.row.floor_mod(2)
  if to.row > from.row {
    return if is_east { :se } else { :sw }
  }

  if is_east { :ne } else { :nw }
}
