// Fits text to a plain terminal.
import unicode
import unicode/wrapping

pub const screen_width = 79
const hanging_indent = "    "

pub fn fits(line: Str, width: Int) -> Bool { unicode.display_width(line) <= width }

// Wraps each line that's wider than `width`, and indents what's carried over. So the end of a
// player's own words can't pass for a line from the server.
pub fn wrap(text: Str, width: Int) -> List<Text> {
  var rows = List<Text>()
  for line in text.split('\n') {
    if fits(line, width) {
      rows.push(line)
      continue
    }

    indent = line[..line.size - line.trim_start().size]
    room = width - hanging_indent.size
    filled = wrapping.at_spaces(line, F64(room), word => F64(unicode.display_width(word)))
    for at, row in filled.flat_map(row => cut_to_fit(row, room)) {
      rows.push((if at == 0 { indent } else { hanging_indent }) + row)
    }
  }

  rows
}

// A word may be wider than a row. If the terminal were left to break it, it wouldn't indent the
// rest.
fn cut_to_fit(row: Str, room: Int) -> List<Text> {
  if fits(row, room) { return [row] }

  var pieces = List<Text>(), piece = ""
  for c in row.chars {
    if not fits("{piece}{c}", room) { pieces.push(replace(edit piece, "")) }
    piece.push_char(c)
  }

  pieces + [piece]
}

// Returns the text as it's sent, with a newline after each row.
pub fn for_screen(text: Str) -> Text { wrap(text, screen_width).join("\n") + "\n" }

expect wrap("  a  b\n\nc", 10) == ["  a  b", "", "c"]
expect wrap("one two three four", 12) == ["one two", "    three", "    four"]
expect wrap("  one two three", 12) == ["  one two", "    three"]
expect wrap("a bcdefghijklm n", 10) == ["a", "    bcdefg", "    hijklm", "    n"]
