// For tests that try each character in turn.

// Unicode has assigned nothing outside these, apart from ideographs and private characters.
pub fn every_character() -> List<Char> {
  var all = List<Char>()
  for (first, end) in [(0, 0x2_0000), (0xe_0000, 0xe_1000)] {
    for code in first..end {
      if Char.of(u32(code)) is some(c) { all.push(c) }
    }
  }

  all
}
