// The command: loads a map, works its doors, and prints what can be seen.
//
// It imports the library by name, so it can use only what a game can.
import cli
import hexsight { Range }
import io
import system
import hexsight/board { Board }
import hexsight/hex { Cell, Edge }
import hexsight/picture
import hexsight/skirmish { Unit }
import ./report
import ./roster

// Works out sight and cover on a map of hexagons. A cell is COLUMN,ROW, counted from 0,0 at the top
// left. A door is a cell and its side (e, se, sw, w, nw or ne), as in 3,2,se.
type Command =
  | view(map: cli.File, viewer: Cell, Options)  // draw everything that's visible from a cell
  | list(map: cli.File, viewer: Cell, Options)  // list the visible cells, with their cover
  | look(map: cli.File, viewer: Cell, target: Cell, Options)  // say whether one cell sees another
  | contacts(map: cli.File, units: cli.File, Options)  // list the enemies that see each other
  // draw what a team sees
  | fog(map: cli.File, units: cli.File, team: cli.AnyText, Options, FogOptions)

data Options {
  open: List<Edge>,    // open this door first
  close: List<Edge>,   // close this door first
  steps: List<Steps>,  // hide what's more than N steps away
}

data FogOptions {
  nearest: Bool,  // name each unit's nearest enemy, of those that the team sees
}

// A range as it's typed, which may be too long for an Int.
data Steps { range: Range }

Steps is Shown {
  fn text(self) -> Text { "{@range}" }
}

Steps is FromText {
  misfit = "must be a whole number from 0 up"

  fn read(text: Str) -> Steps? {
    if text.to_int() is some(number) { return Steps { range: try Range.of(number) } }

    // No map is as wide as the largest Int, so any larger range shows just what that does.
    is_number = not text.is_empty() and text.bytes.all(byte => byte.is_digit())
    if is_number { Steps { range: Int.max_value() } } else { none }
  }
}

// The last range counts. They're kept in a list because std/cli would otherwise check only that
// one.
fn Options.range(self) -> Range? { @steps.last()?.range }

Command is cli.Cli

Options is cli.Cli {
  open as "--open DOOR", close as "--close DOOR", steps as "--range N"
}

type OpenedAndClosed { door: Edge }
type BadUnits { file: Text, line: roster.BadLine }
type NoSuchTeam { team: Text }

fn load(file: cli.File, options: Options) -> Board {
  var map = picture.parse(io.read_text(file.path()))
  for door in options.open { map.set_door(door, is_open: true) }
  for door in options.close {
    map.set_door(door, is_open: false)
    if options.open.has(door) or options.open.has(door.flipped()) { fail OpenedAndClosed { door } }
  }

  map
}

fn load_units(file: cli.File, map: Board) -> List<Unit> {
  text = io.read_text(file.path())
  roster.parse(text, map) catch line { fail BadUnits { file: file.text(), line } }
}

fn answer(command: Command) -> Text {
  match command {
    :view(file, viewer, options) => report.view(load(file, options), viewer, options.range())
    :list(file, viewer, options) => report.list(load(file, options), viewer, options.range())
    :look(file, viewer, target, options) =>
      report.look(load(file, options), viewer, target, options.range())
    :contacts(file, units_file, options) => {
      map = load(file, options)
      report.contacts(map, load_units(units_file, map), options.range())
    }
    :fog(file, units_file, name, options, fog_options) => {
      map = load(file, options)
      units = load_units(units_file, map)
      team = name.text()
      if not units.any(unit => unit.team == team) { fail NoSuchTeam { team } }
      report.fog(map, units, team, options.range(), names_nearest: fog_options.nearest)
    }
  }
}

fn complain(exit_code: u8, message: Str) -> u8 {
  io.report(exit_code, "hexsight: {system.unquoted_line(message)}")
}

fn print(text: Str) -> u8 {
  io.with_stdout(add => add(text)) catch e { return complain(3, "the output is incomplete: {e}") }
  0
}

fn main() -> u8 {
  // Lost output has its own exit code, so nothing may print by a route that can't report it.
  // std/cli would print through Console, which the second claim rules out.
  claim never uses Stdout except [io.with_stdout, cli.read, cli.report]
  claim Console.print never called and Console.line never called
  claim if result == 0 { io.with_stdout returned _ and io.with_stdout.calls.size == 1 }

  command = cli.read<Command>("hexsight", prints_help: false) catch e {
    if e.reason is not :help { return cli.report(e) }
    return print(e.help.map(line => "{line}\n").join(""))
  }

  text = answer(command) catch e {
    return match e {
      picture.BadMap(mistake) => complain(1, "{mistake}")
      BadUnits(bad) => complain(1, "{bad.file}: {bad.line}")
      board.Problem(problem) => complain(2, "{problem}")
      OpenedAndClosed(both) =>
        complain(2, "the door at {both.door} can't be both opened and closed")
      NoSuchTeam(absent) => complain(2, "no unit is on team {absent.team}")
      io.Error(reason) => complain(2, "{reason}")
    }
  }

  print(text)
}
