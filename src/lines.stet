// How a map or a units file is split into lines.

// Lines count from 1, as they do in an editor. `text` has no white space at its end.
pub data Line { number: Int, text: Str }

// The lines that aren't blank and don't begin with #. A line ends at LF, CRLF or a CR alone.
pub fn content_lines(file: Str) -> List<Line> {
  all = file.trim_prefix("\u{FEFF}").lines().flat_map(piece => piece.split_in("\r"))
  var kept = List<Line>()
  kept.reserve(all.size)
  for index, text in all {
    if not text.is_blank() and not text.starts_with("#") {
      kept.push(Line { number: index + 1, text: text.trim_end() })
    }
  }

  kept
}
