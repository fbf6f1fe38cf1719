// Which names a player, a relative or a kitchen may have, and which of them count as the same.
import unicode
import ./layout
import ./pages

pub const max_length = 12  // in letters and digits
const max_marks = 12

// Returns the word as a new name, or none if it can't be one. Composing a name usually joins an
// accent to its letter, but it also splits a few marks in two, so either form may meet the limits.
pub fn parse(word: Str) -> Text? {
  name = unicode.nfc(word)
  if is_allowed(word.char_list()) or is_allowed(name.char_list()) { name } else { none }
}

// A name begins many lines, so it has no punctuation that could make it pass for something else.
fn is_allowed(chars: [Char]) -> Bool {
  length = chars.count(c => unicode.is_letter(c) or unicode.is_digit(c))
  marks = chars.count(c => is_mark_or_joiner(c))
  length + marks == chars.size
    and length <= max_length
    and marks <= max_marks
    and is_visible(chars[0])
}

fn is_visible(c: Char) -> Bool {
  unicode.char_width(c) > 0 and not unicode.is_default_ignorable(c)
}

// Many scripts write their vowels as marks, and some spell with a zero-width non-joiner or joiner.
fn is_mark_or_joiner(c: Char) -> Bool {
  unicode.category(c) is :nonspacing_mark | :spacing_mark | :enclosing_mark
    or c is '\u{200c}' | '\u{200d}'
}

// Returns the position of the player or relative whose name reads the same as what was typed.
pub fn find(family: [Text], typed: Str) -> Size? {
  family.find_where(name => as_read(name) == as_read(typed))
}

// Names are the same to a reader if they differ only in case, in the form of a letter, or in what
// can't be seen.
fn as_read(name: Str) -> Text {
  var seen = ""
  for c in name.chars {
    if not unicode.is_default_ignorable(c) { seen.push_char(c) }
  }

  unicode.name_key(unicode.nfkc(seen))
}

// Returns the spelling that a kitchen is kept under. Unlike `as_read`, it ignores only case.
pub fn of_kitchen(typed: Str) -> Text { unicode.name_key(typed) }

// A `rejoin` line has to be pasted whole, and folding a kitchen's case may widen its name.
pub fn fits_rejoin_line(kitchen_name: Str, key: Str) -> Bool {
  layout.fits(pages.rejoin_line(kitchen_name, key), layout.screen_width)
}
