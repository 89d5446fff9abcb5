// The units file, which has a line NAME TEAM COLUMN,ROW for each unit.
import hexsight/board { Board }
import hexsight/hex { Cell }
import hexsight/skirmish { Unit }
import ./lines { content_lines }

pub type Mistake = malformed | bad_name | bad_team | name_taken(Text) | off_map(Cell)

// Lines count from 1, as they do in an editor.
pub data BadLine { line: Int, mistake: Mistake }

pub BadLine is Shown {
  fn text(self) -> Text {
    reason = match @mistake {
      :malformed => "expected NAME TEAM COLUMN,ROW, such as ann blue 3,2"
      :bad_name => "a name can have only ASCII letters, digits, - and _"
      :bad_team => "a team can have only ASCII letters, digits, - and _"
      :name_taken(name) => "there's already a unit named {name}"
      :off_map(cell) => "cell {cell} isn't on the map"
    }

    "line {@line}: {reason}"
  }
}

// Reads the units that stand on a map, or reports the first bad line. Blank lines, and lines that
// begin with #, are skipped.
pub fn parse(text: Str, map: Board) -> List<Unit> fails BadLine {
  claim if succeeds {
    every unit in result { map.has(unit.cell) }
  }

  var units = List<Unit>(), names = Set<Text>()
  for line in content_lines(text) {
    unit = read_unit(line.text, map, names) catch mistake {
      fail BadLine { line: line.number, mistake }
    }

    names.add(unit.name)
    units.push(unit)
  }

  units
}

fn read_unit(line: Str, map: Board, taken: Set<Text>) -> Unit fails Mistake {
  fields = line.split(' ').filter(field => not field.is_empty())
  [name, team, place] = fields else fail Mistake.malformed
  if not is_word(name) { fail Mistake.bad_name }
  if not is_word(team) { fail Mistake.bad_team }
  cell = Cell.read(place) else fail Mistake.malformed
  if taken.has(name) { fail Mistake.name_taken(name) }
  if not map.has(cell) { fail Mistake.off_map(cell) }
  Unit { name, team, cell }
}

fn is_word(text: Str) -> Bool {
  text.bytes.all(byte => byte is 'a'..='z' | 'A'..='Z' | '0'..='9' | '-' | '_')
}
