// These tests run the real main on a simulated machine.
import server/scenarios { CommandResult, read_file, run_command, start_command, write_file }

const hall = [
  ` / \ / \ / \`,
  `| .   . + . |`,
  ` \       \ / \`,
  `  | . ' .   . |`,
  `   \ / \ / \ /`,
].join("\n")

const tower: [u8] = embed "../maps/tower.txt"
const tower_units: [u8] = embed "../maps/tower_units.txt"
const readme: [u8] = embed "../README.md"
const yard = "maps/tower.txt maps/tower_units.txt"

fn with_tool(scene: fn()) {
  bad = hall.replace("+", "x")
  latin1: [u8] = ['#', 0xE9]
  files = [
    ("hall", hall.bytes),
    ("bad", bad.bytes),
    ("latin1", latin1),
    ("maps/tower.txt", tower),
    ("maps/tower_units.txt", tower_units),
  ]
  scenarios.run(main, autostart: false, files: files, scene)
}

fn printed(text: Str) -> CommandResult { CommandResult { stdout: text } }

fn refused(exit_code: u8, message: Str) -> CommandResult {
  CommandResult { exit_code, stderr: "hexsight: {message}\n" }
}

// An empty map of 3 by 7 cells, and four units on it.
fn write_field() {
  write_file("field", picture.draw(Board(3, 7)))
  write_file("units", "a x 0,0\nb y 0,4\nc y 1,6\nd y 0,0\n")
}

// --- view, list and look ---

test "view draws what's visible" with scenarios {
  expected = [
    `    0   1   2`,
    `   / \ / \ / \`,
    `0 | @   . +   |`,
    `   \       \ / \`,
    `1   | . ' .   1 |`,
    `     \ / \ / \ /`,
    "@ viewer   . exposed   1 light, 2 medium, 3 heavy cover   blank: hidden\n",
  ].join("\n")
  with_tool(() => { expect run_command("view hall 0,0") == printed(expected) })
}

test "view shows what's visible through a door that's named from its other side" with scenarios {
  expected = [
    `    0   1   2   3   4   5   6   7   8   9  10`,
    `   / \ / \ / \ / \ / \ / \ / \ / \ / \ / \ / \`,
    `0 | 1                                         |`,
    `   \                                           \`,
    `1   | 1   1     | 2                             |`,
    `   /                           / \ / \         /`,
    `2 |         2   1   .   2     | .   . |       |`,
    `   \                         /         \       \`,
    `3   |                     1 ' .   .   . |       |`,
    `   /                         \         /       /`,
    `4 |                           | .   @ |       |`,
    `   \             /             \ / \ '         \`,
    `5   |           |                     .   2     |`,
    `   /                                           /`,
    `6 |                                 2   .   1 |`,
    `   \ / \ / \ / \ / \ / \ / \ / \ / \ / \ / \ /`,
    "@ viewer   . exposed   1 light, 2 medium, 3 heavy cover   blank: hidden\n",
  ].join("\n")
  with_tool(() => {
    expect run_command("view maps/tower.txt 8,4 --open 5,3,e") == printed(expected)
  })
}

test "list names each visible cell" with scenarios {
  with_tool(() => {
    expect run_command("list hall 2,0") == printed("2,0 exposed\n")
    expect run_command("list hall 0,0")
      == printed("0,0 exposed\n1,0 exposed\n0,1 exposed\n1,1 exposed\n2,1 light\n")
  })
}

test "a cell that's off the map, or isn't one, is refused" with scenarios {
  with_tool(() => {
    expect run_command("view hall 3,0") == refused(2, "cell 3,0 isn't on the map")
    expect run_command("look hall 0,0 0,2") == refused(2, "cell 0,2 isn't on the map")
    expect run_command("view hall middle").exit_code == 2
  })
}

// --- contacts ---

test "contacts lists the enemies that see each other" with scenarios {
  with_tool(() => {
    expect run_command("contacts {yard}") == printed(
      "ann exposed orc medium 4\nann exposed wolf exposed 2\norc exposed bob exposed 2\n"
        + "orc exposed wolf exposed 4\nbob exposed wolf light 6\n"
    )
    expect run_command("contacts {yard} --open 6,3,w --range 5") == printed(
      "ann exposed orc medium 4\nann exposed guard exposed 5\nann exposed wolf exposed 2\n"
        + "orc exposed bob exposed 2\norc exposed wolf exposed 4\n"
    )

    write_field()
    expect run_command("contacts field units")
      == printed("a medium b medium 4\na light c exposed 6\na exposed d exposed 0\n")
  })
}

test "with no contact, nothing is printed" with scenarios {
  units = each("", "a x 0,0\nb x 1,0", "a x 0,1\nb y 2,1")
  with_tool(() => {
    write_file("units", units)
    expect run_command("contacts hall units --close 0,1,e") == printed("")
  })
}

// --- fog ---

test "fog draws what a team sees, and only the walls beside that" with scenarios {
  expected = [
    `    0   1   2   3   4   5   6   7   8   9  10`,
    `   / \ / \ / \ / \ / \ / \ / \ / \ / \ / \ / \`,
    `0 | .   .   .   .                             |`,
    `   \                                           \`,
    `1   | .   .   ! | .   .                         |`,
    `   /                                           /`,
    `2 | .   .   .   .   .   .   . |               |`,
    `   \                         /                 \`,
    `3   | .   @   .   .   .   . +                   |`,
    `   /                         \         /       /`,
    `4 | .   .   .   .   .   .   . |       | .     |`,
    `   \             /             \ / \ +         \`,
    `5   | .   .   . | .   !   .   .   .   .   .     |`,
    `   /                                           /`,
    `6 | .   .   .   .   .   .   @   .   .   .   . |`,
    `   \ / \ / \ / \ / \ / \ / \ / \ / \ / \ / \ /`,
    "@ team   ! enemy   . seen   blank: hidden\n",
  ].join("\n")
  with_tool(() => {
    expect run_command("fog {yard} blue --range 4 --close 8,4,se") == printed(expected)
  })
}

test "fog refuses a team with no unit" with scenarios {
  with_tool(() => {
    write_field()
    expect run_command("fog field units X") == refused(2, "no unit is on team X")
  })
}

test "a team's name may look like an option" with scenarios {
  with_tool(() => {
    write_file(
      "units",
      "a x 0,0\nb -y 0,0\nc --y 0,0\nd -h 0,0\ne --range 0,0\nf - 0,0\ng --nearest 0,0",
    )
    expected = run_command("fog hall units x --range 1")
    expect expected.exit_code == 0
    for team in ["-y", "--y", "-", "-- -h", "-- --range", "-- --nearest"] {
      expect run_command("fog --range 1 hall units {team}") == expected
    }
  })
}

// --- fog --nearest ---

// The lines that --nearest adds, for these units, to what `fog` prints without it.
fn added_lines(arguments: Str, units: Str) -> Text {
  write_file("units", units)
  plain = run_command("fog {arguments}")
  longer = run_command("fog {arguments} --nearest")
  added = longer.stdout.trim_prefix(plain.stdout)
  expect plain.exit_code == 0 and plain.stdout.ends_with("blank: hidden\n")
  expect longer == printed(plain.stdout + added)
  added
}

test "fog names each unit's nearest enemy below its picture" with scenarios {
  with_tool(() => {
    expect added_lines(
      "maps/tower.txt units blue",
      "ann blue 1,3\norc red 4,5\nbob blue 6,6\nwolf wild 2,1\n",
    ) == "ann 1,3: wolf 2,1 2\nbob 6,6: orc 4,5 2\n"

    // There's a wall between cy and the orc, but bob sees it.
    expect added_lines(
      "maps/tower.txt units blue",
      "cy blue 2,1\nbob blue 6,1\norc red 3,1\nimp red 0,1\n",
    ) == "cy 2,1: orc 3,1 1\nbob 6,1: orc 3,1 3\n"
  })
}

test "the nearest enemy is the earliest of a tie, may share a cell, and is no teammate"
    with scenarios {
  with_tool(() => {
    write_field()
    expect added_lines("field units x", "zed y 1,5\na x 1,3\nbea z 1,1\npal x 1,2\n")
      == "a 1,3: zed 1,5 2\npal 1,2: bea 1,1 1\n"
    expect added_lines("field units x", "a x 0,0\nb y 1,0\nd y 0,0\n") == "a 0,0: d 0,0 0\n"
    expect added_lines("field units x", "b x 2,6\na x 0,0\n")
      == "b 2,6: no enemy\na 0,0: no enemy\n"
  })
}

test "units in sealed rooms name an enemy that only one of them sees" with scenarios {
  rooms = [
    ` / \ / \ / \ / \ / \ / \ / \ / \ / \`,
    `| .   .   . | .   .   . | .   .   . |`,
    ` \   \       \           \           \`,
    `  | . | .   . + .   . | . | .   .   . |`,
    ` /           /           /           /`,
    `| .   .   . | .   .   . | .   .   . |`,
    ` \           \           \           \`,
    `  | .   .   . | .   .   . | .   .   . |`,
    `   \ / \ / \ / \ / \ / \ / \ / \ / \ /`,
  ].join("\n")
  units = "a -range 0,0\nb -range 7,1\nspy red 3,1\nc -range 2,3\nd -range 1,1\norc red 8,3\n"
  expected = [
    `    0   1   2   3   4   5   6   7   8`,
    `   / \ / \ / \ / \ / \ / \ / \ / \ / \`,
    `0 | @   .   . |           | .   .   . |`,
    `   \   \       \           \           \`,
    `1   | . | @   . +           | .   @   . |`,
    `   /           /           /           /`,
    `2 | .   .   . |           | .   .   . |`,
    `   \           \           \           \`,
    `3   | .   .   @ |           | .   .   ! |`,
    `     \ / \ / \ / \ / \ / \ / \ / \ / \ /`,
    "@ team   ! enemy   . seen   blank: hidden",
    "a 0,0: orc 8,3 10",
    "b 7,1: orc 8,3 2",
    "c 2,3: orc 8,3 6",
    "d 1,1: orc 8,3 8\n",
  ].join("\n")
  with_tool(() => {
    write_file("rooms", rooms)
    write_file("units", units)
    expect run_command("fog --nearest rooms units -- -range") == printed(expected)
  })
}

test "range and doors decide which enemies may be named" with scenarios {
  (options, expected) = each(
    ("--range 3 --open 6,3,w", "guard 6,3 2"),
    ("--close 8,4,se", "orc 1,3 3"),
    ("--range 2", "no enemy"),
    ("--range 1 --open 6,3,w", "no enemy"),
  )
  units = "orc red 1,3\nann blue 4,3\nguard red 6,3\n"
  with_tool(() => {
    expect added_lines("maps/tower.txt units blue {options}", units) == "ann 4,3: {expected}\n"
  })
}

test "closing a door hides the enemy behind it from --nearest" with scenarios {
  units = "a x 0,1\nb y 2,1\n"
  with_tool(() => {
    expect added_lines("hall units x", units) == "a 0,1: b 2,1 2\n"
    expect added_lines("hall units x --close 0,1,e", units) == "a 0,1: no enemy\n"
  })
}

test "only fog takes --nearest" with scenarios {
  command = each("view hall 0,0", "list hall 0,0", "look hall 0,0 1,0", "contacts field units")
  with_tool(() => {
    write_field()
    write_file("units", "a x 0,0\nb y 1,0\n")
    expect run_command(command).exit_code == 0
    result = run_command("{command} --nearest")
    expect result.exit_code == 2 and result.stdout == ""
  })
}

// --- Doors ---

test "doors are opened and closed for one run" with scenarios {
  with_tool(() => {
    expect run_command("look hall 0,0 2,0 --open 2,0,w") == printed("visible, with no cover\n")
    expect run_command("look hall 0,0 2,0") == printed("hidden\n")
    expect run_command("look hall 0,1 2,1 --open 1,0,e --close 0,1,e") == printed("hidden\n")
    expect run_command("look hall 0,0 1,1 --close 0,1,e") == printed("visible, with medium cover\n")
  })
}

test "every command works every door that's named, and leaves the file alone" with scenarios {
  command = each("view hall 0,0", "list hall 0,0", "look hall 0,0 2,0", "look hall 0,0 1,1")
  with_tool(() => {
    // The hall, as it is after both of its doors have been worked.
    write_file("worked", hall.replace("'", "+").replace("+ . |", "' . |"))
    expected = run_command(command.replace("hall", "worked"))
    expect expected.exit_code == 0 and run_command(command) != expected

    expect run_command("{command} --open 1,0,e --close 0,1,e") == expected
    expect run_command("{command} --close 1,1,w --open 2,0,w --open 1,0,e --close 1,1,w")
      == expected
    expect read_file("hall") == hall
  })
}

test "several doors are opened, or closed, in one run" with scenarios {
  with_tool(() => {
    write_file("open", hall.replace("+", "'"))
    write_file("closed", hall.replace("'", "+"))
    expect run_command("view closed 1,0 --open 1,0,e --open 0,1,e") == run_command("view open 1,0")
    expect run_command("view open 1,0 --close 1,0,e --close 0,1,e")
      == run_command("view closed 1,0")
  })
}

test "a door can't be both opened and closed, by either name or in either order" with scenarios {
  names = each(["1,0,e", "2,0,w"], ["0,1,e", "1,1,w"])
  other = if names[0] == "1,0,e" { "0,1,e" } else { "1,0,e" }
  opened = each(names)
  closed = each(names)
  refusal = refused(2, "the door at {closed} can't be both opened and closed")
  with_tool(() => {
    expect run_command("view hall 0,0 --open {opened} --close {closed}") == refusal
    expect run_command("list hall 0,0 --open {opened} --close {closed}") == refusal
    expect run_command("list hall 0,0 --close {closed} --open {opened}") == refusal
    expect run_command("look hall 0,0 1,0 --open {other} --open {opened} --close {closed}")
      == refusal
    expect run_command("look hall 0,0 1,0 --close {other} --close {closed} --open {opened}")
      == refusal
    expect run_command("look maps/tower.txt 1,3 7,3 --open 6,3,w --close 5,3,e")
      == refused(2, "the door at 5,3,e can't be both opened and closed")
  })
}

test "a door that isn't there is refused" with scenarios {
  with_tool(() => {
    expect run_command("list hall 0,0 --open 0,0,e") == refused(2, "there's no door at 0,0,e")
    expect run_command("list hall 0,0 --close 0,0,w") == refused(2, "there's no door at 0,0,w")
    expect run_command("view hall 0,0 --open 1,0,n").exit_code == 2
  })
}

// --- Ranges, and options that are repeated ---

test "every command takes a range" with scenarios {
  listed = [
    "2,0 medium\n3,0 exposed\n4,0 exposed\n5,0 exposed\n",
    "3,1 exposed\n4,1 exposed\n5,1 exposed\n",
    "2,2 medium\n3,2 exposed\n4,2 exposed\n5,2 exposed\n",
    "2,3 exposed\n3,3 exposed\n4,3 exposed\n",
  ].join("")
  with_tool(() => {
    expect run_command("list maps/tower.txt 3,1 --range 2") == printed(listed)
    expect run_command("look hall 0,0 2,1 --range 3") == printed("visible, with light cover\n")
    expect run_command("look hall 0,0 2,1 --range 2") == printed("hidden\n")
    expect run_command("look hall 0,0 2,1 --range 3 --range 2") == printed("hidden\n")
    expect run_command("view hall 0,0 --range 1").stdout.lines()[2..5]
      == [`0 | @   . +   |`, `   \       \ / \`, `1   | . '       |`]
  })
}

test "with a range of 0, a team sees its own cells, and an enemy in one of them" with scenarios {
  expected = [
    `    0   1   2`,
    `   / \ / \ / \`,
    `0 | !         |`,
    `   \           \`,
    `1   |           |`,
    `   /           /`,
    `2 |           |`,
    `   \           \`,
    `3   |           |`,
    `   /           /`,
    `4 | @         |`,
    `   \           \`,
    `5   |           |`,
    `   /           /`,
    `6 |     @     |`,
    `   \ / \ / \ /`,
    "@ team   ! enemy   . seen   blank: hidden\n",
  ].join("\n")
  with_tool(() => {
    write_field()
    expect run_command("fog field units y --range 0") == printed(expected)
  })
}

test "a range is any whole number from 0 up" with scenarios {
  with_tool(() => {
    expect run_command("list hall 0,0 --range 0") == printed("0,0 exposed\n")
    for long in ["9223372036854775807", "9223372036854775808", "9".repeat(40)] {
      expect run_command("list hall 0,0 --range {long}") == run_command("list hall 0,0")
    }

    for bad in ["-1", "-{"9".repeat(40)}", "1.5", "1e3", "two", ""] {
      result = run_command("list hall 0,0 --range={bad}")
      expect result.exit_code == 2 and result.stdout == ""
      expect result.stderr.contains("--range must be a whole number from 0 up")
    }

    write_field()
    expect run_command("fog field units x --range -1").exit_code == 2
  })
}

test "a range that's too long for an Int leaves the cover as it is" with scenarios {
  var map = Board(9, 9)
  map.place(Cell(3, 4).edge(:e), :wall)
  map.place(Cell(2, 4).edge(:se), :wall)
  with_tool(() => {
    write_file("field", picture.draw(map))
    expect run_command("look field 7,5 1,4 --range {"9".repeat(30)}")
      == printed("visible, with heavy cover\n")
  })
}

test "every value of a repeated option is checked, and the last range counts" with scenarios {
  command = each(
    "view hall 0,0",
    "list hall 0,0",
    "look hall 0,0 2,1",
    "contacts hall units",
    "fog hall units x",
  )
  (option, good) = each(
    ("--range", ["0", "9", "1"]),
    ("--range", ["1", "0", "9"]),
    ("--open", ["1,0,e"; 3]),
    ("--close", ["0,1,e"; 3]),
  )
  with_tool(() => {
    write_file("units", "a x 0,0\nb y 2,1\nc y 1,0\n")
    words = good.map(value => "{option}={value}")
    expected = run_command("{command} {words[2]}")
    expect expected.exit_code == 0 and run_command("{command} {words.join(" ")}") == expected
    for bad in ["x", "-1", "1.5", ""] {
      refusal = run_command("{command} {option}={bad}")
      expect refusal.exit_code == 2 and refusal.stdout == "" and refusal.stderr.contains(option)
      for at in 0..words.size {
        var damaged = copy words
        damaged[at] = "{option}={bad}"
        expect run_command("{command} {damaged.join(" ")}") == refusal
      }
    }
  })
}

// --- Files, and mistakes in them ---

test "a file that can't be read is refused" with scenarios {
  command = each("view FILE 0,0", "contacts hall FILE")
  with_tool(() => {
    expect run_command(command.replace("FILE", "gone"))
      == refused(2, "\"gone\": no such file or folder")
    expect run_command(command.replace("FILE", "latin1"))
      == refused(2, "\"latin1\": it isn't UTF-8 text")
  })
}

test "a wrong character in a map gets its column, and an empty map is refused" with scenarios {
  damaged = [` / \ / \`, `| .   . |`, ` \       \`, `  | .   . |`, `   | / \ /`].join("\n")
  with_tool(() => {
    expect run_command("view bad 0,0")
      == refused(1, "line 2, column 9: expected | for a wall, + or ' for a door, or a space")
    write_file("map", damaged + "\n")
    expect run_command("look map 0,0 1,0")
      == refused(1, "line 5, column 4: expected \\ for the wall around the map")
    write_file("map", "# Nothing yet\n\n")
    expect run_command("view map 0,0")
      == refused(1, "a map needs a row of cells, and a line of edges above and below each row")
  })
}

test "a stray or missing line in a map is named" with scenarios {
  rows = tower.utf8_lossy().lines().map(row => "{row}")
  (damaged, message) = each(
    (rows[..7] + ["  # note"] + rows[7..], "line 8: it ends before the map's rim"),
    (rows[..5] + rows[6..], "line 6, column 1: expected a space"),
    (rows[..15] + ["", "# the end"], "line 15: the map is unfinished, as it has no bottom wall"),
    (rows + ["", rows[15]], "line 18: it comes after the map's bottom wall"),
  )
  with_tool(() => {
    write_file("tower", damaged.join("\n") + "\n")
    expect run_command("look tower 0,0 1,0") == refused(1, message)
  })
}

test "a map ends at its bottom wall, and not at a wall from rim to rim" with scenarios {
  start = [` / \ / \`, `| .   . |`, ` \ / \ / \`, `  | .   . |`, ` / \ / \ /`].join("\n")
  with_tool(() => {
    write_file("map", start + "\n| .   . |\n \\ / \\ /\n")
    expect run_command("list map 1,1") == printed("0,1 exposed\n1,1 exposed\n")
    write_file("map", start + "\n")
    expect run_command("list map 1,1")
      == refused(1, "line 5: the map is unfinished, as it has no bottom wall")
  })
}

test "a mistake in the units file names it, and its line" with scenarios {
  with_tool(() => {
    write_field()
    write_file("units.txt", "# Two are named a.\na x 0,0\na y 1,1\nb y 9,9\n")
    expect run_command("contacts field units.txt")
      == refused(1, "units.txt: line 3: there's already a unit named a")
    expect run_command("contacts hall units")
      == refused(1, "units: line 2: cell 0,4 isn't on the map")
  })
}

test "files whose lines end in CR alone lose no unit" with scenarios {
  with_tool(() => {
    write_file("tower", tower.utf8_lossy().replace("\n", "\r"))
    write_file("units", tower_units.utf8_lossy().replace("\n", "\r"))
    expected = run_command("contacts {yard}")
    expect expected.stdout.lines().size == 5
    expect run_command("contacts maps/tower.txt units") == expected
    expect run_command("contacts tower units") == expected

    write_file("units", "# blue\rann blue 1,3\r\n\r\n# red\rorc red 4,5\nann red 2,1\r")
    expect run_command("contacts tower units")
      == refused(1, "units: line 6: there's already a unit named ann")
  })
}

test "of several mistakes, the map's and its doors' come first, and the team's last"
    with scenarios {
  with_tool(() => {
    write_field()
    expect run_command("contacts bad gone") == run_command("view bad 0,0")
    expect run_command("contacts hall units --open 0,0,e") == refused(2, "there's no door at 0,0,e")
    expect run_command("fog hall units X") == run_command("contacts hall units")
  })
}

// --- Help, output and README.md ---

test "help is printed for the command that it's asked of" with scenarios {
  expected = [
    "usage: hexsight list [options] MAP VIEWER",
    "list the visible cells, with their cover",
    "  --open DOOR   open this door first (can be repeated)",
    "  --close DOOR  close this door first (can be repeated)",
    "  --range N     hide what's more than N steps away (can be repeated)",
    "  -h, --help\n",
  ].join("\n")
  with_tool(() => {
    expect run_command("list --help") == printed(expected)
    expect run_command("help list") == printed(expected)
  })
}

test "a reader that goes away ends the tool with 141" with scenarios {
  with_tool(() => {
    process = start_command("view hall 0,0")
    process.close_output()
    expect process.wait_for_exit(1m) == 141
  })
}

test "the commands in README.md print what it shows" with scenarios {
  text = readme.utf8_lossy()
  runs = text.split_text("```\n").filter_map(block => block.strip_prefix("$ "))
  expect runs.size == 5
  with_tool(
    () => for run in runs {
      (command, some(output)) = run.cut('\n') else panic("a command ends its line")
      expect run_command(command.trim_prefix("tmp/main ")) == printed(output)
    }
  )
}
