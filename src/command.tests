test parse {
  ""                     => none
  " \t "                 => none
  "HELP"                 => :help
  " join  Novak  Zoë "   => :join("novak", "Zoë")
  "join 12 abcdefghijkl" => :join("12", "abcdefghijkl")
  "say  more\trye?"      => :act(:say("more rye?"))
}

expect parse("dance") fails BadLine.unknown_command
expect parse("join novak") fails BadLine.usage(_)
expect parse("say") fails BadLine.usage(_)
expect parse("join novak abcdefghijklm") fails BadLine.bad_name
expect parse("join novak Ann:") fails BadLine.bad_name
expect parse("say \u{1b}[2J") fails BadLine.not_text
expect parse([0xff]) fails BadLine.not_text

test "no line makes the parser panic" (line: List<u8>) {
  _ = parse(line) catch _ { none }
}
