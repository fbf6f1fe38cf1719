// Most of these aren't one column wide, and some join up with their neighbors.
table Piece   | text: Str {
  letter      | "x"
  space       | " "
  wide        | "酸"
  blank       | "\u{2800}"
  accent      | "\u{301}"
  vowel_sign  | "\u{93e}"
  jamo        | "\u{1100}"
  heart       | "\u{2764}\u{fe0f}"
  joined      | "\u{1f469}\u{200d}"
  soft_hyphen | "\u{ad}"
}

type RunLength = Int where 1 <= it <= 100
type Runs = List<(Piece, RunLength)> where it.size <= 6

test "whatever a line holds, its rows fit, lose nothing, and are indented after the first" (
  runs: Runs,
) {
  width = each(29, 48, screen_width)
  line = "Ben says: " + runs.map(((piece, length)) => piece.text.repeat(length)).join("")
  rows = wrap(line, width)
  expect rows.all(row => unicode.display_width(row) <= width)
  expect rows[1..].all(row => row.starts_with("    "))
  expect rows.join("").replace(" ", "") == line.replace(" ", "")
}
