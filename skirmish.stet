// Units in teams: which enemies see each other, and what each team may be shown.
pub module

import ./board { Board, Problem }
import ./hex { Cell }
import ./hexsight { Cover, Range, shelter }
import ./src/rules { all_on, are_in_contact, describes }

// Units may share a cell, and never block sight.
pub data Unit { name: Text, team: Text, cell: Cell }

// Two units on different teams that see each other, each with its shelter from the other. `first`
// and `second` are their positions in the list of units, and `first` is the earlier.
pub data Contact {
  first: Int,
  first_shelter: Cover,
  second: Int,
  second_shelter: Cover,
  distance: Int,
}

// Every contact, in order of the first unit and then the second. Fails if a unit is off the map.
pub fn contacts(map: Board, units: [Unit], range: Range? = none) -> List<Contact> fails Problem {
  claim succeeds == all_on(map, units)
  claim if succeeds {
    every contact in result { describes(contact, map, units, range) }
  }

  claim if succeeds {
    every first in 0..units.size {
      every second in first + 1..units.size {
        if are_in_contact(map, units[first], units[second], range) {
          any contact in result { contact.first == first and contact.second == second }
        }
      }
    }
  }

  check_cells(map, units)
  var found = List<Contact>()
  for first, one in units {
    for second in first + 1..units.size {
      other = units[second]
      if one.team != other.team
          and shelter(map, other.cell, one.cell, range) is some(first_shelter)
          and shelter(map, one.cell, other.cell, range) is some(second_shelter) {
        distance = one.cell.distance(other.cell)
        found.push(Contact { first, first_shelter, second, second_shelter, distance })
      }
    }
  }

  found
}

fn check_cells(map: Board, units: [Unit]) fails Problem {
  claim succeeds == all_on(map, units)

  for unit in units {
    if not map.has(unit.cell) { fail Problem.off_map(unit.cell) }
  }
}
