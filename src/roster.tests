import ./boards { Battle }

fn error_in(text: Str) -> Text {
  _ = parse(text, Board(3, 2)) catch e { return "{e}" }
  "no error"
}

test "units are read in order, and case matters" {
  expect parse("ann blue 0,1\nAnn   Blue  2,0\n-_9 - 2,0", Board(3, 2)) == [
    Unit { name: "ann", team: "blue", cell: Cell(0, 1) },
    Unit { name: "Ann", team: "Blue", cell: Cell(2, 0) },
    Unit { name: "-_9", team: "-", cell: Cell(2, 0) },
  ]
}

test "comments, blank lines, and what editors add are skipped" {
  map = Board(3, 2)
  expect parse(each("", "\n", "# Nobody\n \t\n"), map).is_empty()
  expect parse("\u{FEFF}# Two\r\n\r\n  a x 0,0 \t\r\nb y 1,1\r\n", map)
    == parse("a x 0,0\nb y 1,1", map)
}

test "a line of any other form is refused" {
  line = each(
    "a",
    "a x",
    "a 0,0",
    "a x 0",
    "a x 0,",
    "a x 0, 0",
    "a x 0,0,e",
    "a x 0,0 # Note",
    "a\tx\t0,0",
    " # Note",
  )
  expect error_in(line) == "line 1: expected NAME TEAM COLUMN,ROW, such as ann blue 3,2"
}

test "a name or a team has only ASCII letters, digits, - and _" {
  allowed = "abcdefghijklmnopqrstuvwxyzABCDEFGHIJKLMNOPQRSTUVWXYZ0123456789-_".char_list()
  rule = "can have only ASCII letters, digits, - and _"
  for code in 0..=255 {
    char = Char(u8(code))
    if char is ' ' | '\n' | '\r' { continue }
    is_allowed = allowed.has(char)
    expect error_in("a{char}b x 0,0")
      == if is_allowed { "no error" } else { "line 1: a name {rule}" }
    expect error_in("a x{char}y 0,0")
      == if is_allowed { "no error" } else { "line 1: a team {rule}" }
  }
}

test "a cell off the map is refused" {
  cell = each("3,0", "0,2", "-1,0", "0,9223372036854775807")
  expect error_in("a x {cell}") == "line 1: cell {cell} isn't on the map"
}

test "the first bad line is reported, whatever is wrong with it and with later ones" {
  bad = ["a y 1,1", "b y 9,9", "b y", "b? y 1,1"]
  expect error_in("# Units\n\na x 0,0\n{each(bad)}\n{each(bad)}\n").starts_with("line 4: ")
  expect error_in("a x 0,0\na y 1,1") == "line 2: there's already a unit named a"
}

test "units read back as they're written" (battle: Battle) {
  (map, units, lines) = battle.write_out()
  expect parse(lines.map(line => "{line}\n").join(""), map) == units
}
