import ./testing/characters { every_character }

test parse {
  ""                     => none
  " \t "                 => none
  "change Rye 0"         => :act(:change(:rye, -2))
  "change water 375g"    => :act(:change(:water, 1))
  "change rising 12 h"   => :act(:change(:rising, 2))
  "compare 2"            => :act(:compare(2, ""))
  "compare 2 so close"   => :act(:compare(2, "so close"))
  "rejoin Novak 0a1b"    => :rejoin("novak", "0a1b")
  "Invite Vera"          => :act(:invite("Vera"))
  "uninvite vera"        => :act(:uninvite("vera"))
  "Ask vera 12"          => :act(:ask("vera", 12))
  "HELP"                 => :help
  "help me"              => :help
  " Skip "               => :act(:skip)
  "Stop"                 => :act(:stop)
  " join  Novak  Zoë "   => :join("novak", "Zoë")
  "join 12 abcdefghijkl" => :join("12", "abcdefghijkl")
  "say  more\trye?"      => :act(:say("more rye?"))
}

expect parse("dance") fails BadLine.unknown_command
expect parse("join novak") fails BadLine.usage(_)
expect parse("change rye") fails BadLine.usage(_)
expect parse("change salt 5") fails BadLine.unknown_item
expect parse("change rye 75") fails BadLine.bad_amount(:rye)
expect parse("change rye -50") fails BadLine.bad_amount(:rye)
expect parse("change rye 5 0") fails BadLine.bad_amount(:rye)
expect parse("change rising 8 min") fails BadLine.bad_amount(:rising)
expect parse("change rye 99999999999999999999") fails BadLine.bad_amount(:rye)
expect parse(each("compare", "compare sourer")) fails BadLine.usage(_)
expect parse("compare 1 {"é".repeat(40)}") succeeds
expect parse("compare 1 {"é".repeat(41)}") fails BadLine.long_own_words
expect parse("compare 1 {"酸".repeat(41)}") fails BadLine.long_own_words
expect parse("rejoin novak") fails BadLine.usage(_)

expect parse(each("ask", "ask 1", "ask Vera", "ask Vera one", "ask Vera 1 2")) fails BadLine.usage(
  _
)

expect parse(each("invite", "invite Aunt Vera", "uninvite", "uninvite A B")) fails BadLine.usage(_)
expect parse(each("invite abcdefghijklm", "invite Vera:", "invite \u{301}")) fails BadLine.bad_name

expect parse(
  each("start soon", "skip the rye", "quit it", "stop adding rye")
) fails BadLine.not_alone(_)

expect parse("say") fails BadLine.usage(_)
expect parse("join novak abcdefghijklm") fails BadLine.bad_name
expect parse("join novak Ann:") fails BadLine.bad_name

expect parse(
  "join novak {each("क".repeat(13), "क" + "ि".repeat(13), "\u{200c}Ann", "Anne-Marie")}"
) fails BadLine.bad_name

expect parse("say \u{1b}[2J") fails BadLine.not_text
expect parse([0xff]) fails BadLine.not_text

test "whatever character fills a player's own words, there's room for just 40" {
  for c in every_character() {
    if c.is_space() or c.is_unsafe_to_print() { continue }
    own_words = "{c}".repeat(40)
    expect parse("compare 1 {own_words}") == :act(:compare(1, own_words))
    expect parse("compare 1 {own_words}{c}") fails BadLine.long_own_words
  }
}

test "no line makes the parser panic" (line: List<u8>) {
  _ = parse(line) catch _ { none }
}

fn only_shows(typed: Command) -> Bool {
  typed is :help | :tips | :act(:show_card | :show_diary | :show_memory)
}

type Word = Text where not it.is_empty() and it.bytes.all(byte => byte is 'a'..='z')

// The verbs come from the help, so a new command is tried too.
test "a command that changes anything makes use of every word on its line" (extra: Word) {
  verbs = help.lines().map(line => copy line.cut(' ').0.trim_suffix(",")) + ["quit"]
  for verb in verbs {
    for arguments in ["", "1", "rye 50 g", "novak Ann", "Vera 1"] {
      plain = parse("{verb} {arguments}") catch _ { none }
      longer = parse("{verb} {arguments} {extra}") catch _ { none }
      if plain is some(typed) and not only_shows(typed) { expect longer != plain }
    }
  }
}
