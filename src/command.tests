import ./testing/characters { every_character }

test parse {
  ""                     => none
  " \t "                 => none
  "change Rye 0"         => :act(:change(:rye, -2))
  "change water 375g"    => :act(:change(:water, 1))
  "change rising 12 h"   => :act(:change(:rising, 2))
  "compare 2"            => :act(:compare(2, ""))
  "compare 2 so close"   => :act(:compare(2, "so close"))
  "rejoin Novak 0a1b"    => :rejoin("novak", "0a1b")
  "Invite Vera"          => :act(:invite("Vera"))
  "uninvite vera"        => :act(:uninvite("vera"))
  "Ask vera 12"          => :act(:ask("vera", 12))
  "HELP"                 => :help
  "help me"              => :help
  " Skip "               => :act(:skip)
  "Stop"                 => :act(:stop)
  " join  Novak  Zoë "   => :join("novak", "Zoë")
  "join 12 abcdefghijkl" => :join("12", "abcdefghijkl")
  "say  more\trye?"      => :act(:say("more rye?"))
}

fn mistake_in(line: [u8]) -> Mistake {
  _ = parse(line) catch bad { return bad.mistake }
  panic("the line was accepted")
}

expect mistake_in("dance") is :unknown_command
expect mistake_in("join novak") is :usage(_)
expect mistake_in("change rye") is :usage(_)
expect mistake_in("change salt 5") is :unknown_item
expect mistake_in("change rye 75") is :bad_amount(:rye)
expect mistake_in("change rye -50") is :bad_amount(:rye)
expect mistake_in("change rye 5 0") is :bad_amount(:rye)
expect mistake_in("change rising 8 min") is :bad_amount(:rising)
expect mistake_in("change rye 99999999999999999999") is :bad_amount(:rye)
expect mistake_in(each("compare", "compare sourer")) is :usage(_)
expect parse("compare 1 {"é".repeat(40)}") succeeds
expect mistake_in("compare 1 {"é".repeat(41)}") is :long_own_words
expect mistake_in("compare 1 {"酸".repeat(41)}") is :long_own_words
expect mistake_in("rejoin novak") is :usage(_)

expect mistake_in(each("ask", "ask 1", "ask Vera", "ask Vera one", "ask Vera 1 2")) is :usage(_)

expect mistake_in(each("invite", "invite Aunt Vera", "uninvite", "uninvite A B")) is :usage(_)
expect mistake_in(each("invite abcdefghijklm", "invite Vera:", "invite \u{301}")) is :bad_name

expect mistake_in(each("start soon", "skip the rye", "quit it", "stop adding rye")) is :not_alone(_)

expect mistake_in("say") is :usage(_)
expect mistake_in("join novak abcdefghijklm") is :bad_name
expect mistake_in("join novak Ann:") is :bad_name

expect mistake_in(
  "join novak {each("क".repeat(13), "क" + "ि".repeat(13), "\u{200c}Ann", "Anne-Marie")}"
) is :bad_name

expect mistake_in("say \u{1b}[2J") is :not_text
expect mistake_in([0xff]) is :not_text

test "whatever character fills a player's own words, there's room for just 40" {
  for c in every_character() {
    if c.is_space() or c.is_unsafe_to_print() { continue }
    own_words = "{c}".repeat(40)
    expect parse("compare 1 {own_words}") == :act(:compare(1, own_words))
    expect mistake_in("compare 1 {own_words}{c}") is :long_own_words
  }
}

test "no line makes the parser panic" (line: List<u8>) {
  _ = parse(line) catch _ { none }
}

fn only_shows(typed: Command) -> Bool {
  typed is :help | :tips | :act(:show_card | :show_diary | :show_memory)
}

type Word = Text where not it.is_empty() and it.bytes.all(byte => byte is 'a'..='z')

// The verbs come from the help, so a new command is tried too.
test "a command that changes anything makes use of every word on its line" (extra: Word) {
  verbs = help.lines().map(line => copy line.cut(' ').0.trim_suffix(",")) + ["quit"]
  for verb in verbs {
    for arguments in ["", "1", "rye 50 g", "novak Ann", "Vera 1"] {
      plain = parse("{verb} {arguments}") catch _ { none }
      longer = parse("{verb} {arguments} {extra}") catch _ { none }
      if plain is some(typed) and not only_shows(typed) { expect longer != plain }
    }
  }
}
