// What the command prints.
import hexsight { Cover, Range, Sight }
import hexsight/board { Board }
import hexsight/hex { Cell }
import hexsight/picture
import hexsight/skirmish { Unit }

const legend = "@ viewer   . exposed   1 light, 2 medium, 3 heavy cover   blank: hidden"

table mark(cover: Cover?) -> Char {
  none           => ' '
  some(:exposed) => '.'
  some(:light)   => '1'
  some(:medium)  => '2'
  some(:heavy)   => '3'
}

// The map, with a mark in each visible cell, and numbers for its columns and rows.
pub fn drawing(map: Board, viewer: Cell, range: Range? = none) -> Text {
  seen = hexsight.view(map, viewer, range)
  marked = picture.draw_marked(map, cell => if cell == viewer { '@' } else { mark(seen.get(cell)) })
  margin = "{map.rows - 1}".size

  // A cell has room for only three digits above it.
  var text = " ".repeat(margin)
  for column in 0..map.columns { text.add("{column % 1000}".pad_start(4)) }
  text.add("\n")

  for index, line in marked.lines() {
    label = if index % 2 == 1 { "{index / 2}" } else { "" }
    text.add("{label.pad_start(margin)} {line}\n")
  }

  text + "{legend}\n"
}

// A line for each visible cell.
pub fn listing(map: Board, viewer: Cell, range: Range? = none) -> Text {
  var text = ""
  for cell, cover in hexsight.view(map, viewer, range) { text.add("{cell} {cover.name}\n") }
  text
}

pub fn verdict(answer: Sight) -> Text {
  match answer {
    :hidden => "hidden\n"
    :visible(:exposed) => "visible, with no cover\n"
    :visible(cover) => "visible, with {cover.name} cover\n"
  }
}

// A line for each pair of enemies that see each other.
pub fn contacts(map: Board, units: [Unit], range: Range?) -> Text {
  var text = ""
  for contact in skirmish.contacts(map, units, range) {
    text.add("{units[contact.first].name} {contact.first_shelter.name} ")
    text.add("{units[contact.second].name} {contact.second_shelter.name} {contact.distance}\n")
  }

  text
}
