// The command: loads a map, works its doors, and prints what can be seen.
//
// It imports the library by name, so it can use only what a game can.
import cli
import hexsight
import io
import system
import hexsight/board { Board }
import hexsight/hex { Cell, Edge }
import hexsight/picture
import ./report

// Works out sight and cover on a map of hexagons. A cell is COLUMN,ROW, counted from 0,0 at the top
// left. A door is a cell and its side (e, se, sw, w, nw or ne), as in 3,2,se.
type Command =
  | view(map: cli.File, viewer: Cell, Doors)  // draw everything that's visible from a cell
  | list(map: cli.File, viewer: Cell, Doors)  // list the visible cells, with their cover
  | look(map: cli.File, viewer: Cell, target: Cell, Doors)  // say whether one cell sees another

data Doors {
  open: List<Edge>,   // open this door first
  close: List<Edge>,  // close this door first
}

Command is cli.Cli
Doors is cli.Cli { open as "--open DOOR", close as "--close DOOR" }

type OpenedAndClosed { door: Edge }

fn load(file: cli.File, doors: Doors) -> Board {
  var map = picture.parse(io.read_text(file.path()))
  for door in doors.open { map.set_door(door, is_open: true) }
  for door in doors.close {
    map.set_door(door, is_open: false)
    if doors.open.has(door) or doors.open.has(door.flipped()) { fail OpenedAndClosed { door } }
  }

  map
}

fn answer(command: Command) -> Text {
  match command {
    :view(file, viewer, doors) => report.drawing(load(file, doors), viewer)
    :list(file, viewer, doors) => report.listing(load(file, doors), viewer)
    :look(file, viewer, target, doors) =>
      report.verdict(hexsight.look(load(file, doors), viewer, target))
  }
}

fn complain(exit_code: u8, message: Str) -> u8 {
  io.report(exit_code, "hexsight: {system.unquoted_line(message)}")
}

fn print(text: Str) -> u8 {
  io.with_stdout(add => add(text)) catch e { return complain(3, "the output is incomplete: {e}") }
  0
}

fn main() -> u8 {
  // Lost output has its own exit code, so nothing may print by a route that can't report it.
  // std/cli would print through Console, which the second claim rules out.
  claim never uses Stdout except [io.with_stdout, cli.read, cli.report]
  claim Console.print never called and Console.line never called
  claim if result == 0 { io.with_stdout returned _ and io.with_stdout.calls.size == 1 }

  command = cli.read<Command>("hexsight", prints_help: false) catch e {
    if e.reason is not :help { return cli.report(e) }
    return print(e.help.map(line => "{line}\n").join(""))
  }

  text = answer(command) catch e {
    return match e {
      picture.BadMap(mistake) => complain(1, "{mistake}")
      board.Problem(problem) => complain(2, "{problem}")
      OpenedAndClosed(both) =>
        complain(2, "the door at {both.door} can't be both opened and closed")
      io.Error(reason) => complain(2, "{reason}")
    }
  }

  print(text)
}
