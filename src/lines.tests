// Maps and units files end their lines alike, so these tests read both.
import hexsight/picture
import ./boards { Battle }
import ./roster

table Ending | text: Str {
  cr         | "\r"
  crlf       | "\r\n"
  lf         | "\n"
}

// A line to put into a file. The comment holds what else some programs take for a line's end.
table Extra | text: Str {
  empty     | ""
  comment   | "# a\u{B}b\u{C}c\u{1C}d\u{1D}e\u{1E}f\u{85}g\u{2028}h\u{2029}i"
  mistake   | "?"
}

data Edit { at: u8, extra: Extra }
type Edits = List<Edit> where it.size <= 6
type Endings = List<Ending> where it.size > 0

// How a file is edited and saved. The endings are used in turn.
data Saving { edits: Edits, endings: Endings, ends_last_line: Bool }

// The saved text, and the number of its first line that's a mistake.
fn Saving.apply(self, original: [Text]) -> (Text, Int?) {
  var rows = copy original, text = ""
  for change in @edits { rows.insert(change.at % (rows.size + 1), change.extra.text) }
  for index, row in rows {
    text.add(row)
    if index == rows.size - 1 and not @ends_last_line { break }

    // An LF right after a CR would be part of that ending.
    ending = @endings[index % @endings.size]
    text.add(if ending is :lf and text.ends_with("\r") { "\r\n" } else { ending.text })
  }

  (text, rows.find_where(row => row == Extra.mistake.text).map(index => index + 1))
}

fn outcome_of_map(text: Str) -> Text {
  picture.draw(picture.parse(text)) catch mistake { "{mistake}" }
}

test "a map gets the same answer or complaint with any endings" (battle: Battle, saving: Saving) {
  drawn = picture.draw(battle.plan.build())
  rows = drawn.lines().map(row => "{row}")
  (text, mistake) = saving.apply(rows)
  expect outcome_of_map(text) == outcome_of_map(Saving { ..saving, endings: [:lf] }.apply(rows).0)
  expect (outcome_of_map(text) == drawn) == (mistake is none)
}

test "with any endings, each unit is read or the bad line is named" (
  battle: Battle,
  saving: Saving,
) {
  (map, units, lines) = battle.write_out()
  (text, mistake) = saving.apply(lines)
  found = roster.parse(text, map) catch bad {
    expect mistake == bad.line
    return
  }

  expect mistake is none and found == units
}
