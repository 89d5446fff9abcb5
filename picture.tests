import ./src/boards { Plan, cells_of }

const sample = [
  ` / \ / \ / \`,
  `| .   . | . |`,
  ` \     + \ / \`,
  `  | . ' .   . |`,
  `   \ / \ / \ /`,
].join("\n")

fn error_in(text: Str) -> Text {
  _ = parse(text) catch e { return "{e}" }
  "no error"
}

test "each character is read as the edge that it's drawn on" {
  var expected = Board(3, 2)
  expected.place(Cell(1, 0).edge(:e), :wall)
  expected.place(Cell(1, 0).edge(:se), :closed_door)
  expected.place(Cell(2, 0).edge(:sw), :wall)
  expected.place(Cell(2, 0).edge(:se), :wall)
  expected.place(Cell(0, 1).edge(:e), :open_door)
  expect parse(sample) == expected
  expect draw(expected) == sample + "\n"
}

test "a drawing reads back as the same map" (plan: Plan) {
  map = plan.build()
  expect parse(draw(map)) == map
}

test "comments, blank lines, and what editors add are skipped" {
  expect parse("\u{FEFF}# A map\n\n{sample.replace("\n", " \r\n")}\n\n") == parse(sample)
  expect parse("{sample[..12]}\r{sample[13..]}") == parse(sample)
}

test "a mistake is reported with its place" {
  expect error_in("# A map\n" + sample.replace("+", "x"))
    == "line 4, column 8: expected / for a wall, + or ' for a door, or a space"
  expect error_in(sample.replace("| . '", "+ . '"))
    == "line 4, column 3: expected | for the wall around the map"
  expect error_in(sample.replace("' .", "' é")) == "line 4, column 9: expected . for a cell"
  expect error_in(sample + "    .") == "line 5, column 19: expected a space"
  expect error_in(sample.replace(". | . |", ".")) == "line 2: it ends before the map's rim"
  expect parse(each("", "# A map")) fails :empty
  expect parse(sample + "\n|") fails :extra_line(6)
}

test "a note after the top wall is a mistake in that line, and not in the next" {
  expect error_in(sample.replace("\\\n| .", "\\ # The north wall\n| ."))
    == "line 1, column 14: expected / for the wall around the map"
}

// Takes characters out of a line at one place, and puts others in.
data Splice { at: u8, removed: u8, added: List<u8> }

fn Splice.apply(self, line: Str) -> Text {
  alphabet = ` .|/\+'#x`.char_list()
  start = Int(@at) % (line.size + 1)
  end = start + Int(@removed) % (line.size - start + 1)
  added = @added.map(byte => "{alphabet[Int(byte) % alphabet.size]}").join("")
  "{line[..start]}{added}{line[end..]}"
}

// The lines of a drawing of which one is damaged, and the position of that one.
fn damage(plan: Plan, position: u8, splice: Splice) -> (List<Text>, Int) {
  var lines = draw(plan.build()).lines().map(line => "{line}")
  index = Int(position) % lines.size
  lines[index] = "{splice.apply(lines[index]).trim_end()}"
  (lines, index)
}

fn is_skipped(line: Str) -> Bool { line.is_empty() or line.starts_with("#") }

test "a short line or a wrong character is put down to the line that was damaged" (
  plan: Plan,
  position: u8,
  splice: Splice,
) {
  (lines, index) = damage(plan, position, splice)
  if is_skipped(lines[index]) { return }

  // A whole top wall of another width is no mistake until the next line disagrees with it.
  is_top_wall = index == 0 and lines[0] == ` / \`.repeat(lines[0].size / 4)
  _ = parse(lines.join("\n")) catch mistake {
    if mistake is :short_line(line) | :unexpected(line, _, _) {
      expect line == if is_top_wall { 2 } else { index + 1 }
    }

    return
  }
}

test "a small file can't ask for a huge map" {
  expect parse(` / \`.repeat(200_000) + "\n|".repeat(400_000)) fails :short_line(2)
}

test "a damaged picture is refused, or else means just what it shows" (position: u8, byte: u8) {
  var bytes = copy sample.bytes
  bytes[Int(position) % bytes.size] = byte
  text = bytes.utf8() else return
  map = parse(text) catch _ { return }
  expect draw(map) == text.replace("\r", "\n") + "\n"
}

// The rim is drawn differently at each corner, and below an odd or an even row.
test "one changed character is accepted just where it names another barrier" {
  map = Board(each(1, 2, 3), each(1, 2, 3))

  // The spaces reach two characters past the end of the longest line.
  lines = draw(map).lines().map(line => line.pad_end(4 * map.columns + 5))
  var readable = Map.of_pairs([(draw(map), map)])
  for cell in cells_of(map) {
    for side in Side.all.filter(side => map.is_inner(cell.edge(side))) {
      for barrier in Barrier.all {
        var changed = map
        changed.place(cell.edge(side), barrier)
        readable[draw(changed)] = changed
      }
    }
  }

  for index, line in lines {
    for at in 0..line.size {
      for char in ` .|/\+'@`.chars {
        var damaged = copy lines
        damaged[index] = "{line[..at]}{char}{line[at + 1..]}"
        text = damaged.map(kept => "{kept.trim_end()}\n").join("")
        if readable.get(text) is some(expected) {
          expect parse(text) == expected
        } else {
          expect parse(text) fails BadMap(_)
        }
      }
    }
  }
}

test "a map that's empty, unfinished or too large gets a message that says which" {
  expect error_in("") == "a map needs a row of cells, and a line of edges above and below each row"
  last = each(1..=4)
  expect error_in(sample.lines()[..last].join("\n") + "\n\n# The end")
    == "line {last}: the map is unfinished, as it has no bottom wall"
  expect "{BadMap.too_large(3)}" == "line 3: a map can't have more than 100,000,000 rows or columns"
}

test "a wrong character gets its column, even if a later line is stray or missing" {
  lines = draw(Board(3, each(1, 2, 3))).lines().map(line => "{line}")
  for index, line in lines {
    for at in 0..line.size {
      var damaged = copy lines
      damaged[index] = "{line[..at]}x{line[at + 1..]}"
      for kept in [
        damaged,
        damaged + ["  # note"],
        copy damaged[..max(lines.size - 1, index + 1)],
      ] {
        expect error_in(kept.join("\n")).starts_with("line {index + 1}, column {at + 1}: ")
      }
    }
  }
}

test "any wrong character in the bottom wall gets its column" {
  lines = draw(Board(2, each(1, 2))).lines().map(line => "{line}")
  last = lines.size - 1
  for at in 0..lines[last].size {
    for char in ".|+'".chars {
      var damaged = copy lines
      damaged[last] = "{lines[last][..at]}{char}{lines[last][at + 1..]}"
      expect error_in(damaged.join("\n")).starts_with("line {last + 1}, column {at + 1}: ")
    }
  }
}

// A line below a row that fits neither as the bottom wall nor as a line between two rows gets the
// complaint of the one that it was likelier meant to be.
test "a wrong line below a row is taken for the bottom wall if it's a whole one, or ends the map" {
  top = draw(Board(2, 3)).lines()[..4].join("\n")
  as_bottom = "line 5, column 2: expected a space"
  as_between = "line 5, column 2: expected / for the wall around the map"
  row = "\n| .   . |"
  expect error_in("{top}\n \\ / \\ /{each("", row)}") == as_bottom
  expect error_in("{top}\n \\ / \\ x") == as_bottom
  expect error_in("{top}\n \\ / \\ x{row}") == as_between
  expect error_in("{top}\n \\       /") == as_bottom
  expect error_in("{top}\n \\       /{row}") == as_between
}

test "a wrong last line is taken for one between rows if it has their width, and the rim goes on" {
  lines = draw(Board(2, 3)).lines()
  (kept, last, place) = each(
    (2, ` \ x     \`, "3, column 4: expected / for a wall"),
    (2, ` \ x     x`, "3, column 4: expected / for the wall around"),
    (2, ` \ x    \`, "3, column 4: expected / for the wall around"),
    (4, ` / x     /`, "5, column 4: expected \\ for a wall"),
    (4, ` / x    /`, "5, column 2: expected a space"),
  )
  expect error_in("{lines[..kept].join("\n")}\n{last}").starts_with("line {place}")
}

test "a wall from rim to rim ends the map only if the rim ends with it" {
  var map = Board(2, 3)
  for cell in cells_of(map) {
    for side in [Side.se, Side.sw] {
      if map.is_inner(cell.edge(side)) { map.place(cell.edge(side), :wall) }
    }
  }

  var lines = draw(map).lines().map(line => "{line}")
  expect parse(lines.join("\n")) == map
  expect parse(lines[..3].join("\n")) fails :unfinished(3)
  expect parse(lines[..5].join("\n")) fails :unfinished(5)
  lines[4] = `   \ / \ /`
  expect parse(lines.join("\n")) fails :extra_line(6)
  lines[2] = ` \ / \ /`
  expect parse(lines.join("\n")) fails :extra_line(4)
}

test "a line of spaces is blank, but a # makes a comment only at the start of a line" {
  expect parse(sample.replace("\n", "\n \t \n")) == parse(sample)
  expect error_in(sample + " # The south wall") == "line 5, column 16: expected a space"
}

test "a first line that's too narrow for a cell is short, and not too large" {
  expect parse(" /\n| . |\n \\ /") fails :short_line(1)
}

// Could a map of this width have this line at this position, with more lines below it? This goes by
// drawings, and shares nothing with `parse` that `draw` doesn't.
fn could_go_on(line: Str, index: Int, columns: Int) -> Bool {
  choices = Barrier.all.map(barrier => {
    var map = Board(columns, index / 2 + 1)
    for cell in cells_of(map) {
      for side in Side.all {
        if map.is_inner(cell.edge(side)) { map.place(cell.edge(side), barrier) }
      }
    }

    "{draw(map).lines()[index]}"
  })

  for at, byte in line.bytes {
    if not choices.any(choice => choice.get(at) == byte) { return false }
  }

  line.size == choices[0].size
}

// The number of the line to look at, or none for a map or a file that has only skipped lines. The
// Bool says whether the file just stops too soon.
fn line_to_blame(rows: [Text]) -> (Int?, Bool) {
  var columns = 0, count = 0, last: Int? = none, is_whole = false
  for index, row in rows {
    line = row.trim_end()
    if is_skipped(line) { continue }
    last = index + 1
    if is_whole { return (last, false) }
    if count == 0 { columns = max(line.count("/"), 1) }
    is_whole =
      count >= 2 and count % 2 == 0 and draw(Board(columns, count / 2)).lines()[count] == line
    if not is_whole and not could_go_on(line, count, columns) { return (last, false) }
    count += 1
  }

  if is_whole { (none, false) } else { (last, count > 0) }
}

// What `parse` says, in the same form.
fn blamed_by_parse(rows: [Text]) -> (Int?, Bool) {
  message = error_in(rows.join("\n"))
  named = message.strip_prefix("line ")?.split_in(ascii_set(",:"))[0].to_int()
  (named, message.contains("unfinished"))
}

test "one damaged line gets the blame that the model gives" (
  plan: Plan,
  position: u8,
  splice: Splice,
) {
  (lines, _) = damage(plan, position, splice)
  expect blamed_by_parse(lines) == line_to_blame(lines)
  _ = parse(lines.join("\n")) catch mistake {
    expect mistake is not :empty | :too_large(_)
    return
  }
}

type Slip =
  | drop(at: u8)
  | repeat(at: u8, to: u8)
  | add(at: u8, Splice)
  | damage(at: u8, Splice)
  | stop(at: u8)

type Slips = List<Slip> where it.size <= 3

test "the first line that no map could go on with is named" (plan: Plan, slips: Slips) {
  var rows = "# A map\n{draw(plan.build())}\n# The end".lines().map(line => "{line}")
  for slip in slips {
    size = rows.size
    if size == 0 { break }
    match slip {
      :drop(at) => _ = rows.remove(at % size)
      :repeat(at, to) => rows.insert(to % size, rows[at % size])
      :add(at, splice) => rows.insert(at % size, splice.apply(""))
      :damage(at, splice) => rows[at % size] = splice.apply(rows[at % size])
      :stop(at) => rows.truncate(at % size)
    }
  }

  expect blamed_by_parse(rows) == line_to_blame(rows)
}
