import ./boards { Plan }

const sample = [
  ` / \ / \ / \`,
  `| .   . | . |`,
  ` \     + \ / \`,
  `  | . ' .   . |`,
  `   \ / \ / \ /`,
].join("\n")

fn error_in(text: Str) -> Text {
  _ = parse(text) catch e { return "{e}" }
  "no error"
}

test "each character is read as the edge that it's drawn on" {
  var expected = Board(3, 2)
  expected.place(Cell(1, 0).edge(:e), :wall)
  expected.place(Cell(1, 0).edge(:se), :closed_door)
  expected.place(Cell(2, 0).edge(:sw), :wall)
  expected.place(Cell(2, 0).edge(:se), :wall)
  expected.place(Cell(0, 1).edge(:e), :open_door)
  expect parse(sample) == expected
  expect draw(expected) == sample + "\n"
}

test "a drawing reads back as the same map" (plan: Plan) {
  map = plan.build()
  expect parse(draw(map)) == map
}

test "comments, blank lines, and what editors add are skipped" {
  expect parse("\u{FEFF}# A map\n\n{sample.replace("\n", " \r\n")}\n\n") == parse(sample)
}

test "a mistake is reported with its place" {
  expect error_in("# A map\n" + sample.replace("+", "x"))
    == "line 4, column 8: expected / for a wall, + or ' for a door, or a space"
  expect error_in(sample.replace("| . '", "+ . '"))
    == "line 4, column 3: expected | for the wall around the map"
  expect error_in(sample.replace("' .", "' é")) == "line 4, column 9: expected . for a cell"
  expect error_in(sample + "    .") == "line 5, column 19: expected a space"
  expect error_in(sample.replace(". | . |", ".")) == "line 2: it ends before the map's rim"
  expect parse(each("", "# A map", sample + "\n|")) fails :unfinished
}

test "a small file can't ask for a huge map" {
  expect parse(` / \`.repeat(200_000) + "\n|".repeat(400_000)) fails :short_line(2)
}

test "a damaged picture is refused, or else means just what it shows" (position: u8, byte: u8) {
  var bytes = copy sample.bytes
  bytes[Int(position) % bytes.size] = byte
  text = bytes.utf8() else return
  map = parse(text) catch _ { return }
  expect draw(map) == text + "\n"
}
