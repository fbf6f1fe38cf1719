// Tries names from the line that's typed to the seat that's given.
import shared_state { Tx }
import unicode
import server/scenarios { close }
import ./command
import ./kitchen { Kitchen }
import ./mail { ClientId, Mail }
import ./main { with_server }
import ./state
import ./testing/characters { every_character }
import ./testing/clients { catch_up, gather, key_in, receive, send, send_raw }

// Which names are allowed

// Whether this can be a new name, which has to be the same for a player, a relative and a kitchen.
fn is_name(typed: Str) -> Bool {
  answers = ["join novak {typed}", "invite {typed}", "join {typed} Ann"].map(line => {
    (command.parse(line) catch _ { none }) is not none
  })

  expect answers.all(answer => answer == answers[0])
  answers[0]
}

test "a name has room for just 12 of any letter or digit, and 12 of any mark or joiner besides" {
  for c in every_character() {
    // A space ends the name, and a few characters compose with themselves, so that two count as
    // one.
    if c.is_space() or unicode.nfc("{c}{c}").char_count() < 2 { continue }

    kind = unicode.category(c).label
    is_letter = kind.starts_with("L") or kind == "Nd"
    is_mark = kind.starts_with("M") or c is '\u{200c}' | '\u{200d}'
    (twelve, thirteen) = ("{c}".repeat(12), "{c}".repeat(13))
    expect is_name("家{c}") == (is_letter or is_mark)
    if is_letter {
      expect is_name("家{"{c}".repeat(11)}{"\u{93f}".repeat(12)}") and not is_name("家{twelve}")
      expect is_name(twelve) == (unicode.char_width(c) > 0 and not unicode.is_default_ignorable(c))
    } else if is_mark {
      expect is_name("家{c}".repeat(12)) and not is_name("家{thirteen}")
    }
  }
}

test "a name may be typed with its accents apart" {
  expect is_name(unicode.nfd(each("ệ", "민").repeat(12)))
}

test "a name within the limits isn't refused because composing it adds marks" {
  expect is_name(each("\u{f40}\u{f73}", "\u{958}\u{93f}").repeat(12))
}

test "a name with many marks, a non-joiner or its own digits suits a player, relative or kitchen"
    with scenarios {
  name = each("लक्ष्मीनारायण", "வெங்கடேஸ்வரன்", "राम२", "علی\u{200c}رضا", "कि".repeat(12))
  with_server(() => {
    catch_up(["laptop", "phone"])
    joined = send_raw("laptop", "join {name} {name}\n")
    expect joined.starts_with("{name} comes in.")
    line = joined.lines().last()?.strip_prefix("(only you) ") else panic("no whole rejoin line")
    expect send("phone", "{line}\n") == "{name} is back.\n"

    gather("novak", ["Ann"])
    expect send("Ann", "invite {name}\nstart\n").contains("\n{name} writes: Loaf 1 is ")
  })
}

// Which names are the same

// Whether each of them gets a place in one kitchen. It mustn't matter whether all but the first
// come as players or as relatives.
fn can_all_sit(names: [Str]) -> Bool {
  can_join = can_all_join(names)
  if names.size > 1 { expect can_invite(names[0], names[1..]) == can_join }
  can_join
}

fn can_invite(host: Str, names: [Str]) -> Bool {
  var family = Kitchen(), sent = Mail()
  some(:join(_, name)) = (command.parse("join novak {host}") catch _ { none }) else return false
  family.join(edit sent, ClientId(0), name, "key")
  for typed in names {
    some(:act(action)) = (command.parse("invite {typed}") catch _ { none }) else return false
    family.act(edit sent, ClientId(0), action, Clock.monotonic(), 0) catch _ { return false }
  }

  true
}

fn can_all_join(names: [Str]) -> Bool {
  var family = Kitchen(), sent = Mail()
  for at, typed in names {
    joining = command.parse("join novak {typed}") catch _ { return false }
    some(:join(_, name)) = joining else return false
    family.join(edit sent, ClientId(at), name, "key") catch _ { return false }
  }

  true
}

test "no invisible character makes a name, or makes one name into another" {
  for c in every_character() {
    if unicode.char_width(c) == 0 or unicode.is_default_ignorable(c) {
      expect not can_all_sit(["{c}"])
      expect not can_all_sit(["Ann", "{c}Ann"])
    }

    // An accent has no width either, but it can be seen on a letter.
    if unicode.is_default_ignorable(c) {
      expect not can_all_sit(["Ann", "A{c}nn"]) and not can_all_sit(["Ann{c}", "Ann"])
      expect not can_all_sit(["Zoë", "Zoe{c}\u{308}"])
    }
  }
}

test "no other form or case of a letter makes one name into another" {
  for c in every_character() {
    for plain in [unicode.nfkc("{c}"), unicode.name_key("{c}")] {
      if plain != "{c}" { expect not can_all_sit(["A{plain}", "A{c}"]) }
    }
  }
}

test "names that people really have can share a kitchen" {
  expect can_all_sit(["Zoe", "Zoë", "Ann", "Anna", "Ann2", "2"])
  expect can_all_sit(["कमल", "कमला", "น้ำ", "민준", "مريم", "葛\u{e0100}城"])
}

test "nobody can sit down as a second Ann, or with no name to be seen" with scenarios {
  with_server(() => {
    gather("novak", ["Ann"])
    name = each("Ann\u{34f}", "\u{1d5a0}nn", "\u{3164}", "\u{301}")
    expect send("Eve", "join novak {name}\n").contains("Sorry, ")
    expect receive("Ann") == ""
  })
}

test "a non-joiner or a full-width digit doesn't make a taken name new" with scenarios {
  (seated, typed) = each(("علی\u{200c}رضا", "علیرضا"), ("Ann2", "Ann２"))
  with_server(() => {
    gather("novak", [seated])
    catch_up(["Eve"])
    expect send("Eve", "join novak {typed}\n")
      == "Sorry, someone in that kitchen already has that name.\n"
  })
}

test "look-alike digits from different scripts make different names" with scenarios {
  with_server(() => {
    gather("novak", ["Ali\u{661}"])
    expect send("other", "join novak Ali\u{6f1}\n")
      .contains("In the kitchen: Ali\u{661} (her husband), Ali\u{6f1} (her daughter).\n")
  })
}

test "a relative can be uninvited by any spelling of their name" with scenarios {
  typed = each("GROSSSTRASSE12", "Gro\u{200b}ßstraße12", "Ｇroßstraße12")
  with_server(() => {
    gather("novak", ["Ann", "Ben"])
    _ = send("Ann", "invite Großstraße12\nuninvite {typed}\n")
    expect receive("Ben") == """
      Ann invites Großstraße12. In the kitchen: Ann (her husband), Ben (her daughter), Großstraße12 (by post).
      Ann uninvites Großstraße12. In the kitchen: Ann (her husband), Ben (her daughter).

      """
  })
}

// Kitchens' names

test "a kitchen is found by its spelling, ignoring only Unicode's pairs of cases" with scenarios {
  (anns, bens) = each(("Işık", "ışık"), ("علی\u{200c}رضا", "علیرضا"), ("novak", "ｎｏｖａｋ"))
  with_server(() => {
    gather(anns, ["Ann"])
    expect send("Ben", "join {bens} Ben\n").contains("In the kitchen: Ben (her husband).\n")
    expect receive("Ann") == ""
  })
}

test "the rejoin line works as it's given, even if the kitchen's name grew" with scenarios {
  with_server(() => {
    joined = send("Ann", "join Großstraße12 Ann\n")
    expect joined.contains("rejoin grossstrasse12 ")
    catch_up(["phone"])
    expect send("phone", "rejoin grossstrasse12 {key_in(joined)}\n") == "Ann is back.\n"
  })
}

test "a kitchen's name is refused if its rejoin line wouldn't fit on one row" with scenarios {
  with_server(() => {
    catch_up(["Ann"])
    expect send("Ann", "join {"ﬃ".repeat(10)} Ann\n") == "Sorry, that kitchen's name is too long.\n"
    expect send("Ann", "say hi\n").starts_with("Sorry, you're not in a kitchen yet.")
  })
}

test "the longest names for a kitchen give a rejoin line that can be pasted" with scenarios {
  kitchen = each("ﬃ".repeat(9), "ﬃ".repeat(9) + "x", "家".repeat(12))
  with_server(() => {
    rows = send_raw("Ann", "join {kitchen} Ann\n").lines()
    line = rows.last()?.strip_prefix("(only you) ") else panic("the last row isn't a whole line")
    gather(kitchen, ["Ben"])
    _ = send("Ben", "start\n")
    close("Ann")
    expect send("Ann", "{line}\n").contains("Ann is back.")
  })
}

// Whether a player gets a seat in a kitchen of this name. If so, the last row that they're sent has
// to fit the screen, and get that seat back by itself.
fn can_meet_in(typed: Str) -> Bool {
  joining = command.parse("join {typed} Ann") catch _ { return false }
  some(:join(kitchen_name, name)) = joining else return false

  var server = state.empty(), tx = Tx.for_test()
  (laptop, phone) = (server.connect(), server.connect())
  _ = server.join(edit tx, laptop, kitchen_name, name) catch _ { return false }
  row = server.take_outbox(laptop).text.lines().last() else panic("nothing was sent")
  expect row.starts_with("(only you) rejoin ") and unicode.display_width(row) <= 79

  some(:rejoin(pasted, key)) =
    command.parse(row.trim_prefix("(only you) ")) else panic("no command")
  expect server.rejoin(edit tx, phone, pasted, key) is :seated
  expect server.take_outbox(phone).text == "Ann is back.\n"
  true
}

test "whatever character fills a kitchen's name, its rejoin line can be pasted" {
  for c in every_character() { _ = can_meet_in("{c}".repeat(12)) }
}

test "whatever mark follows each letter of a kitchen's name, its rejoin line can be pasted" {
  for c in every_character() {
    if unicode.category(c).label.starts_with("M") or c is '\u{200c}' | '\u{200d}' {
      expect can_meet_in("X{c}".repeat(12)) == (unicode.char_width(c) < 2)
      for letter in ["ᾈ", "İ", "家"] { _ = can_meet_in("{letter}{c}".repeat(12)) }
    }
  }
}

// The columns are those that it takes on the rejoin line.
table Piece  | text: Str | columns: Int {
  plain      | "X"       | 1
  wide       | "家"      | 2
  sharp_s    | "ß"       | 2
  ligature   | "ﬃ"       | 3
  greek      | "ᾈ"       | 2
  vowel_sign | "\u{941}" | 0
}

test "a kitchen's name is accepted exactly when its rejoin line has room for it" (
  others: [Piece; 4],
) {
  pieces = List.filled(each(1..=8), Piece.ligature) + others[..]
  room = 79 - "(only you) rejoin  ".size - 32
  expect can_meet_in(pieces.map(piece => piece.text).join(""))
    == (pieces.sum(piece => piece.columns) <= room)
}
