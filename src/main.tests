// These tests run the real main on a simulated machine.
import server/scenarios { CommandResult, run_command, start_command }

const hall = [
  ` / \ / \ / \`,
  `| .   . + . |`,
  ` \       \ / \`,
  `  | . ' .   . |`,
  `   \ / \ / \ /`,
].join("\n")

fn with_tool(scene: fn()) {
  bad = hall.replace("+", "x")
  scenarios.run(main, autostart: false, files: [("hall", hall.bytes), ("bad", bad.bytes)], scene)
}

fn printed(text: Str) -> CommandResult { CommandResult { stdout: text } }

fn refused(exit_code: u8, message: Str) -> CommandResult {
  CommandResult { exit_code, stderr: "hexsight: {message}\n" }
}

test "view draws what's visible" with scenarios {
  expected = [
    `    0   1   2`,
    `   / \ / \ / \`,
    `0 | @   . +   |`,
    `   \       \ / \`,
    `1   | . ' .   1 |`,
    `     \ / \ / \ /`,
    "@ viewer   . exposed   1 light, 2 medium, 3 heavy cover   blank: hidden\n",
  ].join("\n")
  with_tool(() => { expect run_command("view hall 0,0") == printed(expected) })
}

test "list names each visible cell" with scenarios {
  with_tool(() => {
    expect run_command("list hall 2,0") == printed("2,0 exposed\n")
    expect run_command("list hall 0,0")
      == printed("0,0 exposed\n1,0 exposed\n0,1 exposed\n1,1 exposed\n2,1 light\n")
  })
}

test "doors are opened and closed for one run" with scenarios {
  with_tool(() => {
    expect run_command("look hall 0,0 2,0 --open 2,0,w") == printed("visible, with no cover\n")
    expect run_command("look hall 0,0 2,0") == printed("hidden\n")
    expect run_command("look hall 0,1 2,1 --open 1,0,e --close 0,1,e") == printed("hidden\n")
    expect run_command("look hall 0,0 1,1 --close 0,1,e") == printed("visible, with medium cover\n")
  })
}

test "mistakes are reported, each with its exit code" with scenarios {
  with_tool(() => {
    expect run_command("view bad 0,0")
      == refused(1, "line 2, column 9: expected | for a wall, + or ' for a door, or a space")
    expect run_command("view gone 0,0") == refused(2, "\"gone\": no such file or folder")
    expect run_command("view hall 3,0") == refused(2, "cell 3,0 isn't on the map")
    expect run_command("look hall 0,0 0,2") == refused(2, "cell 0,2 isn't on the map")
    expect run_command("list hall 0,0 --open 0,0,e") == refused(2, "there's no door at 0,0,e")
    expect run_command("list hall 0,0 --open 1,0,e --close 2,0,w")
      == refused(2, "the door at 2,0,w can't be both opened and closed")
    expect run_command("view hall middle").exit_code == 2
    expect run_command("view hall 0,0 --open 1,0,n").exit_code == 2
  })
}

test "a reader that goes away ends the tool with 141" with scenarios {
  with_tool(() => {
    process = start_command("view hall 0,0")
    process.close_output()
    expect process.wait_for_exit(1m) == 141
  })
}
