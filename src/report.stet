// What the command prints. Each public function is named for the command that it answers.
import hexsight { Cover, Range, Sight }
import hexsight/board { Board }
import hexsight/hex { Cell }
import hexsight/picture
import hexsight/skirmish { Nearest, Occupant, Unit }

const view_legend = "@ viewer   . exposed   1 light, 2 medium, 3 heavy cover   blank: hidden"
const fog_legend = "@ team   ! enemy   . seen   blank: hidden"

table view_mark(cover: Cover?) -> Char {
  none           => ' '
  some(:exposed) => '.'
  some(:light)   => '1'
  some(:medium)  => '2'
  some(:heavy)   => '3'
}

table fog_mark(occupant: Occupant?) -> Char {
  none          => ' '
  some(:nobody) => '.'
  some(:friend) => '@'
  some(:enemy)  => '!'
}

// The map, with a mark in each visible cell.
pub fn view(map: Board, viewer: Cell, range: Range?) -> Text {
  seen = hexsight.view(map, viewer, range)
  marked =
    picture.draw_marked(map, cell => if cell == viewer { '@' } else { view_mark(seen.get(cell)) })
  numbered(map, marked, view_legend)
}

// A line for each visible cell.
pub fn list(map: Board, viewer: Cell, range: Range?) -> Text {
  var text = ""
  for cell, cover in hexsight.view(map, viewer, range) { text.add("{cell} {cover.name}\n") }
  text
}

// Whether the target is visible, and with how much cover.
pub fn look(map: Board, viewer: Cell, target: Cell, range: Range?) -> Text {
  verdict(hexsight.look(map, viewer, target, range))
}

// A line for each pair of enemies that see each other.
pub fn contacts(map: Board, units: [Unit], range: Range?) -> Text {
  var text = ""
  for contact in skirmish.contacts(map, units, range) {
    text.add("{units[contact.first].name} {contact.first_shelter.name} ")
    text.add("{units[contact.second].name} {contact.second_shelter.name} {contact.distance}\n")
  }

  text
}

// The map as one team's player may see it, and perhaps each unit's nearest enemy below that.
pub fn fog(
  map: Board,
  units: [Unit],
  team: Str,
  range: Range?,
  names_nearest: Bool = false,
) -> Text {
  seen = skirmish.seen_by(map, units, team, range)
  nearest = if names_nearest { skirmish.nearest_enemies(map, units, team, seen) } else { [] }
  known = skirmish.known_map(map, seen)
  numbered(known, picture.draw_marked(known, cell => fog_mark(seen.get(cell))), fog_legend)
    + nearest.map(nearest_line).join("")
}

fn verdict(answer: Sight) -> Text {
  match answer {
    :hidden => "hidden\n"
    :visible(:exposed) => "visible, with no cover\n"
    :visible(cover) => "visible, with {cover.name} cover\n"
  }
}

fn nearest_line(nearest: Nearest) -> Text {
  who = "{nearest.unit.name} {nearest.unit.cell}"
  threat = nearest.threat else return "{who}: no enemy\n"
  "{who}: {threat.enemy.name} {threat.enemy.cell} {threat.distance}\n"
}

// A picture of the map, with numbers for its columns and rows, and a legend below.
fn numbered(map: Board, marked: Str, legend: Str) -> Text {
  margin = "{map.rows - 1}".size

  // A cell has room for only three digits above it.
  var text = " ".repeat(margin)
  for column in 0..map.columns { text.add("{column % 1000}".pad_start(4)) }
  text.add("\n")

  for index, line in marked.lines() {
    label = if index % 2 == 1 { "{index / 2}" } else { "" }
    text.add("{label.pad_start(margin)} {line}\n")
  }

  text + "{legend}\n"
}
